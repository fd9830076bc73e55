# The Mayor Has a Goat

This is a platform game in ink. You are a secret, loose in a street of barbers on festival eve. Land
in a chair and the barber mishears you, and you can move only as the thing that he heard. Whatever
reaches the last chair, the mayor must lead through the parade. There are nine streets, three
families of rhymes, and a parade for each of the ten words.

## Your first parade

You need Stet, Node 22.15 or later, and Chromium. Run this in the project's folder:

    stet run

1. Open the address that it prints, and press "Slip out". You're a goat in Lather Lane.
2. Run with → until you're under the shelf, let go, and hold ↑ to leap onto it.
3. Hold → and ↑ together to leap onto the wall. Let go of ↑, but keep → held from here on.
4. You drop off the wall, and stop under an awning. Hold ↑ until it has sprung you up to Old Wen.
5. He makes you a boat, Tall Osric makes you a coat, and Uncle Bo makes you a note, which bounces on
   to the mayor. He leads it through the parade, and the card says "Not quite the truth" and
   "goat → boat → coat → note".

To learn how to bring him the goat, press "Try for the goat" and then "Show me".

## Playing

Move with ← → or A and D, and leap with ↑, W or Space. A touch screen gets arrows to hold.

| As | You |
|-|-|
| a goat | leap up shelves, and spring off awnings |
| a boat | can't leap, but slide, and sail the basins |
| a coat | glide, and rise on the dryers' hot air |
| a note | bounce from whistler to whistler |
| a cat | climb striped poles |
| a hat | skim level across gaps |
| a bat | fall upward, and hang from ceilings |
| a ghost | pass through paper walls, and paper floors too |
| toast | pop straight up |
| post | go in at one letterbox, and out at its twin |

The caption below the street gives advice and the latest news. The bar above it has eight tools.

| Tool | Key | What it does |
|-|-|-|
| Look ahead | L | It lets you unroll the street without moving. |
| Gossip | G | It pauses on the gossip, a sheet with a map and the chain of your whispers. |
| Take back | U | It undoes your latest sitting. |
| Last chair | R | It returns you to your last chair, as a fall does. |
| Start over | | It begins the street again. |
| Show me | | It plays a true route, and earns nothing. |
| Streets | Escape | It pauses on the directory, a sheet with the streets and their parades. |
| Mute | M | It turns the sound off or on. |

## The rules

These settle what the brief in SPEC.md leaves open.

### Chairs and falls

- A barber catches just the words on his sign. Any other goes through his chair as through open air,
  or can stand in it. That isn't a sitting, so there's no whisper, sound, news or line in the chain,
  and your last chair stays the one that it was.
- A barber won't listen twice running, so neither a stray hop nor a fall changes you. He will again
  once you've sat with another.
- Only Tabby Tse's sign lists a word that's heard right, as "hat → hat". Hatters' Cross needs that
  sitting, so that Crossroads Chu will listen again.
- The last chair is the mayor's. It catches every word, and nobody mishears you in it.
- It's a fall to be up to your waist in water or firecrackers, or more than a tile below the page.
  A bat is also lost as soon as it's above the page, and any other word a whole page above it. A
  fall before your first sitting returns you to the start.

### Losing the goat

- Every street can be finished as a goat from its start, but a wrong chair can put the goat out of
  reach. The caption has a notice just when no play, however roundabout, could bring a goat to the
  mayor without going back to an earlier whisper. Returning to your last chair counts as play.
- The notice appears when the whisper ends, and stays until you arrive, start over, pick another
  street or go back to before that whisper. It's hidden while "Show me" plays. It stops nothing, and
  covers no sign or touch button.

### The gossip

- It opens in a street, or from a parade's card, where G works too. It's always about your own
  journey, so it ends "Show me" or looking ahead. Close, Escape or G closes it.
- The map has the whole street, you, the mayor, and each barber with his name and his sign, lit as
  in the street. It scrolls, and opens with you in view. It shows no route and no lost cause.
- The names and signs are written above and below the painting, at the end of a dotted line, so that
  a phone can show them and they hide nothing. A screen reader gets them from left to right.
- The chain has a line for the start, and one for each sitting whose whisper has ended. The first
  that put the goat out of reach is marked "Goat lost here", and stays marked at the parade.

### Going back, pausing and leaving

- Picking a line of the chain leaves your journey exactly as it was when that whisper ended, and
  picking the start is Start over. Going back forgets all that came later, and there's no redo. It
  neither earns a parade nor loses one.
- "Take back" and U pick the line before your latest sitting, even in mid-whisper or mid-fall, once
  for each press. They do nothing before your first sitting, while you're paused, or once you've
  landed with the mayor. During "Show me" or looking ahead, they only return you to your journey.
- Closing a sheet returns you to the journey or the parade as it was, though pausing lets go of any
  keys that were held.
- After "Show me" or looking ahead, you're back where you were. The ↑ that brings you back keeps a
  leap, a climb or a skim going, but doesn't begin one.
- While you're in a street, the directory marks it "You are here", and picking it does just what
  Close does. From the title or a parade, no street is marked, and each begins afresh.
- Nothing asks before you leave a street. Start over, a reload and picking another street all drop
  your journey at once.

### Parades

- Every street is open from the first. Your parades are kept in the browser, in an album.
- A parade's card lists the words that you've been, and never hides the parade. If there are over
  14, it lists the first six and the last six, with " → … → " between them. The chain keeps every
  line.

### The page

- A tap presses a button once, whatever other fingers are down. A finger presses nothing if it
  scrolls, pinches, strays over 15 pixels or slides off the button, and nor does a thumb that's
  lifted from an arrow.
- A phone's tools have no labels, so "Take back" is a curling arrow, and "Start over" is a flag.
- Large text gets the layout of a smaller window. With a font size up to 24, in a window from
  1024×600 up, the bar has the street's whole name and all eight tools. The gossip then opens with
  Close and the latest line whole and in view, and the rest can be scrolled to.
- If the browser's graphics are reset, all that's painted returns by itself once they're back. The
  game goes on meanwhile, and your journey, a pause and the album stay as they were.

### The painting

- Each barber has a shopfront with a mirror and his name, and looks unlike the others in his street.
  No two in the town share a face. Each family of rhymes has its own walls.
- No decoration looks like something to stand on or climb. No sign hides an edge, a sign's highlight
  stays inside it, and windows keep off roof tiles and edges. Under a low ceiling, a sign and its
  name hang on the face of that wall.

## Limits

- Stet's pages are experimental, and this one has been tried only in Chromium.
- The smallest windows are 320×568 and 568×320.
- A browser that's killed may lose the last minute's parade.
- An album that can't be read, for any reason, shows as empty. Damaged text is set aside as
  "album.unread".
- G, L, R, U and M go by the letter, and not by their place on the keyboard.
- A thumb holds its arrow until it's lifted, even if it slides to another.
- A key that's down as you leave the page may still be held when you come Back.
- In a dark high-contrast theme the stamps are hard to see.

## What's proved

These hold of a journey, for any keys and any street:

- Unless you go back, you change only in a chair, and only to what its barber's sign says. He
  catches you just when you come into his chair as a word on his sign, and he wasn't the last to
  listen. So nobody slips through the chair of a barber who's ready to mishear them.
- A whisper ends, and leaves you in that chair, free to move.
- In a chair that doesn't catch you, you move just as you do outside it, and your word, your chain
  and your last chair stay as they were.
- Unless a chair catches you, you fall just where the rules say, or when you ask to. A fall ends in
  your last chair, or at the start, and you're the word that you were.
- A street ends just when you land in the mayor's chair, as the word that you were.
- You're never inside a wall or a dryer, nor inside paper unless you're a ghost.
- Nothing lifts you but your own leap, or an awning if you're a goat, hot air if a coat, a whistler
  if a note, or a pole if a cat. Nothing lifts a boat, and only a boat stands on water. Only post
  jumps from place to place, and only from a letterbox to its twin.
- No step hangs or panics, and moving the journey on by a frame doesn't panic. That doesn't cover
  opening a street, saving, the painting, the sound or the views.

The build works these out for the nine streets:

- Each can be finished as a goat, since a recorded route does so under the real rules. The loop that
  plays it is only tested.
- Barbers with the same name hear every word alike, and each line of a sign is what its barber does.
  Tabby Tse's hat is the only word on a sign that's heard right.
- No two streets share a name, which is how the album tells them apart.

These hold of what's built on a journey:

- Looking ahead, "Show me" and coming back from either leave your own journey exactly as it was,
  except that coming back by R also returns you to your last chair.
- Going back keeps just the sittings up to the line that you pick, and leaves your journey exactly
  as it was then. It never counts as arriving. "Take back" undoes just your latest sitting, and
  leaves your journey alone before the first, after arriving, and during "Show me" or looking ahead.
- A parade is earned just when your own journey arrives, as that word and in that street. Recording
  it adds that one, and loses none. The page records only an earned parade, and saves only when it
  does that or mutes, which rests on Stet's experimental model of a page.
- The notice follows a street's list of *lost causes*, each a chair and a word that leaves it. It
  comes just when one of your own whispers ends in one, and only "Show me" hides it. It then stays
  until you arrive or go back to before that whisper.
- The chain has a line for the start and for each whisper that has ended, and "Goat lost here"
  belongs to the first that's a lost cause.
- Of the words that it's given, a card lists all up to 14, or else the first six and the last six.

## What's only tested

**That the lists of lost causes are right rests on two searches.** The tests fail unless both give
exactly the listed ones, so they fail if a change makes the notice wrong or too close to call.

- The surveyor marks out everywhere that a word might get to from each chair, with keys changed on
  any tick, and is generous about it. A lost cause is one from which even it finds no way to the
  goat. It has its own account of the words' tricks, and that this covers all real play is only
  tested. It's also what shows that Hatters' Cross needs Tabby Tse's hat.
- The explorer plays a way to the goat, under the real rules, from every other chair and word. It
  also finds just the endings that the directory offers, no way to arrive without being misheard, no
  dead end, and no chair where standing still is unsafe. It changes keys only on every fifth tick.

The closest call that's known is in Whistlers' Yard. A note from Grandfather Ko can get back up to
Twice-Told Tam's basin, and then misses the whistler in it by an eighth of a tile.

**The rest of moving is tested.** That's each word's trick, how far and fast it goes, that only a
hat skims, and that you can't leap again in mid-air. So are reading a plan, looking up the tile that
you touch, and that every mishearing is a rhyme or a near miss. That the start, the chairs and the
letterboxes are in empty cells is checked as each plan is read.

**No proof covers the controls, or what the page shows or plays.** Tests play the page through all
nine streets and to all ten parades, and play two of the streets by touch. They read back the
caption, the cards, both sheets, every sign and figure, and the saved album. They measure the layout
in many windows, and at font sizes from 9 to 24 in one typeface, though another may be wider.

The scenery is checked at only a few pixels. Whether a decoration looks like a foothold, and whether
the arrow and the flag look unlike, were judged by eye. Touch, the graphics card and the loudspeaker
are stand-ins. Nobody has tried a real phone or a screen reader, or listened to the sound.

## Changing it

    stet run --watch      # serves the game, and rebuilds it as you edit
    stet prove            # proves the claims
    stet test --scripts   # runs every test, which takes about ten minutes
    stet release          # writes the site to site/dist

The code is in site/src. rules/ has the game in whole numbers, with no vars or views, and
journey.stet is the place to start. paint/ has the brush and all that it paints, so there are no
pictures or fonts to load. outing.stet keeps your journey apart from a demonstration, game.stet has
the page's state, and stage.stet has its frame loop. keyboard.stet says what each key does, and
controls.stet keeps each press until a tick has had it.

The page's tests are filed by rule, as in notice.tests and going_back.tests. They play through
player.tests, read a canvas through reader.tests, and take their routes from routes.tests. The
scripts in test/ drive Chromium themselves, for what a page test can't do to a browser.

- Use button.stet's `Button` for a new button, since a plain one ignores a second finger. Paint a
  new canvas through `keep_painted`.
- The streets are text files in rules/plans, whose symbols are in rules/street.stet. If a street's
  `lost_causes` go wrong, town.tests prints what the searches found.
- A new or changed trick has to go in rules/motion.fakes too, for the surveyor.
- If you redraw a figure or a letter, change its shape in silhouettes.txt or reader.tests to match.
- A new barber needs a row in paint/looks.stet, and any letter that paint/lettering.stet lacks.

A change to a plan or a gait may break a street's `true_route`, or a leg in routes.tests, whose own
test then names it. This finds a new route:

    stet eval site/src/rules/town.stet -v --for 2m 'route_for(:goat, levels[0].street)'

The page uses Stet's look, dialog, tooltips and icons. It leaves out widgets/shortcuts, which runs a
command on a press, since most keys here are held and the six others share their table. It leaves
out widgets/toasts, since the notice has to stay beside the advice, and come and go with the
journey. The map scrolls in place of using extra/zoomable, which opens on the whole picture, where a
phone couldn't read a name. Going back doesn't use extra/undo, since there's no redo, and a
journey's sittings already say all that it needs.
