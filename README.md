# The Mayor Has a Goat

A platform game in ink. You are a secret, loose in a street of barbers on festival eve. Land in a
chair and the barber mishears you, and you can move only as the thing that he heard. Whatever
reaches the last chair, the mayor must lead through the parade. There are nine streets, three
families of rhymes, and a parade for each of the ten words.

It's written in Stet, whose pages are experimental. It has been tried only in Chromium.

    stet run --watch      # serves the game, and prints its address
    stet test --scripts   # needs Node 22.15 or later, and Chromium
    stet release          # writes the site to site/dist

## Playing

Move with ← → or A and D, and leap with ↑, W or Space. L looks ahead, R returns you to your last
chair, U takes back a whisper, G pauses on the gossip, M mutes, and Escape pauses on the list of
streets. A touch screen gets buttons. "Show me" plays a true route, earns nothing, and then puts you
back where you were. The ↑ that brings you back from that or from looking ahead keeps a leap, a
climb or a skim going, but doesn't begin one.

| As | You |
|-|-|
| a goat | leap up shelves, and spring off awnings |
| a boat | can't leap, but slide, and sail the basins |
| a coat | glide, and rise on the dryers' hot air |
| a note | bounce from whistler to whistler |
| a cat | climb striped poles |
| a hat | skim level across gaps |
| a bat | fall upward, and hang from ceilings |
| a ghost | pass through paper walls, and paper floors too |
| toast | pop straight up |
| post | go in at one letterbox, and out at its twin |

The brief left these open:

- A barber catches just the words on his sign. Any other goes through his chair as through open air,
  or can stand in it. That isn't a sitting, so there's no whisper, sound, caption or line in the
  chain, and your last chair stays the one that it was.
- Only Tabby Tse's sign lists a word that's heard right, as "hat → hat". Hatters' Cross needs that
  sitting, so that Crossroads Chu will listen again.
- A barber won't listen twice running, so neither a stray hop nor a fall changes you. He will again
  once you've sat with another, and going past one doesn't count.
- The last chair is the mayor's. It catches every word, and nobody mishears you in it.
- It's a fall to be up to your waist in water or firecrackers, or more than a tile below the page.
  A bat is also lost as soon as it's above the page, and any other word a whole page above it. A
  fall before your first sitting returns you to the start.
- Every street can be finished as a goat from its start, but a wrong chair can put the goat out of
  reach. The page says so just when no play, however roundabout, could bring a goat to the mayor
  without going back to an earlier whisper. Returning to your last chair, by R or a fall, is play.
- That notice appears when the whisper ends, and stays until you arrive, start over, pick another
  street or go back to before that whisper. It's hidden while "Show me" plays. It stops nothing, and
  covers no sign or touch button.
- Nothing asks before you leave a street. Start over, a reload and picking another street all drop
  your journey at once.
- While you're in a street, the list marks it "You are here", and picking it does just what Close
  does. Either way your journey is as it was, though pausing lets go of any keys that were held.
  From the title or a parade, no street is marked, and each begins afresh.
- Every street is open from the first. Your parades are kept in the browser, in an album.
- A tap presses a button once, whatever other fingers are down. A finger presses nothing if it
  scrolls, pinches, strays over 15 pixels or slides off the button, and nor does a thumb that's
  lifted from an arrow.
- A parade's card shows a chain of up to 14 words whole. Of a longer one it shows the first six and
  the last six, with " → … → " between them. The gossip keeps every line.
- If the browser's graphics are reset, all that's painted returns by itself once they're back. The
  game goes on meanwhile, and your journey, a pause and the album stay as they were.

The gossip is a sheet with a map and a chain:

- It opens in a street, or from a parade's card, where G works too. It's always about your own
  journey, so it ends "Show me" or looking ahead. Close, Escape or G returns to the journey or the
  parade as it was.
- The map has the whole street, you, the mayor, and each barber with his name and his sign, lit as
  in the street. It scrolls, and opens with you in view. It shows no route and no lost cause.
- The names and signs are written above and below the painting, at the end of a dotted line, so that
  a phone can show them and they hide nothing. A screen reader gets them from left to right.
- With a font size up to 24, in a window from 1024×600 up, it opens with Close and the latest line
  whole and in view, and the rest can be scrolled to. The bar then has the street's whole name, and
  all eight tools. Large text gets the layout of a smaller window.
- The chain has a line for the start, and one for each sitting whose whisper has ended. The first
  that put the goat out of reach is marked "Goat lost here", and stays marked at the parade.

Going back forgets all that came later, and there's no redo:

- Picking a line leaves your journey exactly as it was when that whisper ended. Picking the start is
  Start over. Neither earns a parade or loses one.
- "Take back" and U pick the line before your latest sitting, even in mid-whisper or mid-fall, once
  for each press. They do nothing before your first sitting, while you're paused, or once you've
  landed with the mayor. During "Show me" or looking ahead, they only return you to your journey.
- A phone's tools have no labels, so "Take back" is a curling arrow, and "Start over" is a flag.

A street is painted by these rules:

- Each barber has a shopfront with a mirror and his name, and looks unlike the others in his street.
  Each family of rhymes has its own walls.
- No decoration looks like something to stand on or climb. No sign hides an edge, a sign's highlight
  stays inside it, and windows keep off roof tiles and edges. Under a low ceiling, a sign and its
  name hang on the face of that wall.

## Limits

- The smallest windows are 320×568 and 568×320.
- A browser that's killed may lose the last minute's parade.
- An album that can't be read, for any reason, shows as empty. Damaged text is set aside as
  "album.unread".
- G, L, R, U and M go by the letter, and not by their place on the keyboard.
- A thumb holds its arrow until it's lifted, even if it slides to another.
- A key that's down as you leave the page may still be held when you come Back.
- In a dark high-contrast theme the stamps are hard to see.

## The rules, and how they're kept

**Proved of a journey,** for any keys and any street:

- Unless you go back, you change only in a chair, and only to what its barber makes of your word.
  That's what his sign says, and a word that isn't on it stays as it is.
- A barber catches you just when you come into his chair as a word on his sign, and he wasn't the
  last to listen. So you never get through the chair of one who would mishear you, unless he was the
  last, though you may leap over it. No barber listens twice running.
- In a chair that doesn't catch you, you move just as you do outside it, and your word, your chain
  and your last chair stay as they were. That the caption stays too is only tested.
- A whisper ends, and leaves you in that chair, free to move.
- Unless a chair catches you, you fall just where "Playing" says that you do, or when you ask to. A
  fall ends in your last chair, or at the start, and you're the word that you were.
- A street ends just when you land in the mayor's chair, as the word that you were.
- You're never inside a wall or a dryer, nor inside paper unless you're a ghost.
- You move only as the word that you are. This much of that is proved:
  - Nothing lifts you but your own leap, or an awning if you're a goat, hot air if a coat, a
    whistler if a note, or a pole if a cat. Nothing lifts a boat.
  - Only a boat stands on water. Only post jumps from place to place, and only from a letterbox to
    its twin.
- No step hangs or panics, and moving the journey on by a frame doesn't panic. That doesn't cover
  opening a street, saving, the painting, the sound or the views.

The rest of moving is only tested: that each word can do its trick, how far and fast it goes, that
only a hat skims, and that you can't leap again in mid-air. So are reading a street's tiles from its
plan, and looking up which one you touch or stand on. That the start, the chairs and the letterboxes
are in empty cells is checked as each plan is read.

**Proved of the nine streets,** by having the build work it out:

- Every street can be finished as a goat, from its start. The build plays a recorded route through
  the real rules. The loop that plays it is only tested.
- Barbers with the same name hear every word alike, and each line of a sign is what its barber does.
  That the painted sign shows those lines is only tested.
- Tabby Tse's hat is the only word that a sign lists and its barber hears right. That Hatters' Cross
  can't be won otherwise isn't proved, and rests on the surveyor, a search that's described below.
- No two streets share a name, which is how the album tells them apart.

**Proved of the album, "Show me" and looking ahead:**

- Looking ahead, "Show me", and coming back from either leave your own journey exactly as it was. If
  you come back by R, it also returns you to your last chair, as it does in play.
- A parade is earned just when your own journey arrives, as that word and in that street.
- The page records only an earned parade, and saves only when it does that or mutes. This rests on
  Stet's experimental model of a page.
- Recording a parade adds that one, and loses none. That the page does record each earned parade,
  and that what's saved is that album, are only tested.

**Proved of the notice** that the goat is out of reach. Each street has a list of *lost causes*,
each a chair and a word that leaves it. It's proved that the notice follows that list, but not that
the list is right.

- A street begins without the notice. It comes just when a whisper ends in a lost cause. Until you
  arrive, no move or fall takes it away, and nor does R.
- It's about your own journey, and only "Show me" hides it.

**Proved of going back:**

- It keeps just the sittings up to the line that you pick, and leaves your journey exactly as it was
  when that whisper ended, or when the street began.
- "Take back" undoes just your latest sitting. It leaves your journey alone before your first
  sitting, once you've arrived, and during "Show me" or looking ahead, which it ends.
- Going back never counts as arriving, and doesn't write to the album, so it earns and loses no
  parade.
- The chain has one line for the start, and one for each whisper that has ended. "Goat lost here"
  belongs to the first that's a lost cause. After going back, the notice shows just if that line was
  kept.

**Proved of a parade's card:** of the chain that it's given, it lists all if that's 14 words or
fewer, and otherwise the first six, a gap and the last six.

None of these proofs covers the controls or what the page shows. So it's only tested that each key
and button does the right thing, that U does nothing while you're paused, and that the page draws
the notice, the card's words, the chain's lines and its mark.

**"Out of reach" rests on two searches, and isn't proved.** The gate runs both on every street, and
fails unless each gives exactly the listed lost causes. So it fails if a change to a plan, a sign or
a gait makes the notice wrong either way round, or makes it too close to call. Both start from
your last chair, since R always returns you there.

- A surveyor marks out everywhere that a word might get to from each chair, with keys changed on any
  tick. It's generous: a word may turn in an instant, and drop at will. A lost cause is one from
  which even it finds no way to the goat. It has its own account of the words' tricks, and that this
  covers all real play is only tested, against the explorer's play and against random keys.
- From every other chair and word that the surveyor comes to, the explorer plays a way to the goat
  through the real rules.

The closest call that's known is in Whistlers' Yard. A note from Grandfather Ko can get back up to
Twice-Told Tam's basin, and then misses the whistler in it by an eighth of a tile.

**Only tested:**

- An explorer plays each street, changing keys every fifth tick. It finds just the endings that the
  list of streets offers, and no way to arrive without being misheard. It doesn't try every move, so
  it also goes on from any chair that would have caught it, if it comes within two tiles. From all
  of those chairs, some parade can still be reached, and standing still is safe.
- Every mishearing is a rhyme or a near miss.
- Every barber's sign is read back from the canvas: both words and the figure of each line, and
  whether it's lit. His name and his mirror are checked at a few points.
- No sign or name overlaps an edge, by its measurements. A street's barbers have different robes and
  heads, and no two in the town share a face. Each street's walls have their family's color. The
  highlight and the windows are checked at a few places. Whether any decoration looks like a
  foothold was judged by eye.
- Each street's map has every kind of tile that's in it, and a whole label for each chair, in five
  windows from 320×568 and 568×320 up. At those two, Whistlers' Yard is lost and won back by touch,
  and The Mayor's Mile is finished by touch.
- Going past a barber is played on the page in four streets, with the caption, the chain, R and U.
- The eight tools fit in fourteen windows. That the arrow and the flag look unlike was judged by
  eye.
- At font sizes from 9 to 24, the bar is measured wherever it's tightest, and the gossip in 78 pairs
  of size and window. That's with one typeface, and another may be wider.
- The page is played to all ten parades, using all nine streets. Each one's figure, the word on its
  banner, its stamp and the saved album are read back. The rest of the canvas is checked at a few
  pixels, and otherwise by eye.
- Each kind of button is tapped with a thumb down, and Mute with four fingers coming and going at
  random. Touch is emulated, and nobody has tried a real phone.
- The page's keys, touch, focus, pausing, captions and tally, and that no card hides its parade.
- In the smallest windows, the parade and the card's buttons show for chains of 14, 15 and 95 words.
- That pausing and then going on keeps your journey, and which street says "You are here".
- In nine windows, from 320×568 and 568×320 up, the notice and the advice are whole, and the street
  doesn't move. The notice is in the caption's live region, but nobody has tried a screen reader.
- Chromium's GPU process is ended on every screen and sheet, and the window has to come back to the
  same picture. That GPU is drawn in software, and nobody has tried a real graphics card.
- Muting stops the sound, with a stand-in for Web Audio. Nobody has listened to the sound.

## The code

It's in site/src. rules/ has the game in whole numbers, with no vars or views, and journey.stet is
the place to start. paint/ has the brush and all that it paints, so there are no pictures or fonts
to load. outing.stet keeps your journey apart from a demonstration, game.stet has the page's state,
and stage.stet its frame loop. controls.stet keeps each press until a tick has had it. gossip.stet
is the sheet, and street_map.stet its map. Use button.stet's `Button` for any new button, since a
plain one ignores a second finger, and paint any new canvas through `keep_painted`. The scripts in
test/ drive Chromium themselves, for what a page test can't do to a browser.

The streets are text files in rules/plans, whose symbols are in rules/street.stet. If a change to a
plan or a gait breaks a recorded route, this finds a new one:

    stet eval site/src/rules/town.stet -v --for 2m 'route_for(:goat, levels[0].street)'

parades.tests and bars.tests have recorded routes too. If a street's `lost_causes` go wrong,
town.tests prints what the searches found. A new or changed trick has to go in rules/motion.fakes
too, for the surveyor. If you redraw a figure or a letter, change its shape in silhouettes.txt or
reader.tests to match. A new barber needs a row in paint/looks.stet, and any letter of his name that
paint/lettering.stet lacks.

The page uses Stet's look, dialog, tooltips and icons. It leaves out widgets/shortcuts, which runs a
command on a press: most keys here are held, and the six others share their handler. It leaves out
widgets/toasts too, since the notice has to stay beside the advice, and come and go with the
journey. The map scrolls in place of using extra/zoomable, which opens on the whole picture, where a
phone couldn't read a name. Going back doesn't use extra/undo, since there's no redo, and a
journey's sittings already say all that it needs.
