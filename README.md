# The Mayor Has a Goat

A platform game in ink. You are a secret, loose in a street of barbers on festival eve. Land in a
chair and the barber mishears you, and you can move only as the thing that he heard. Whatever
reaches the last chair, the mayor must lead through the parade. There are nine streets, three
families of rhymes, and a parade for each of the ten words.

It's written in Stet, whose pages are experimental. It has been tried only in Chromium.

    stet run --watch    # serves the game, and prints its address
    stet test           # needs Node 22.15 or later, and Chromium
    stet release        # writes the site to site/dist

## Playing

Move with ← → or A and D, and leap with ↑, W or Space. L looks ahead, R returns you to your last
chair, M mutes, and Escape pauses on the list of streets. A touch screen gets buttons. "Show me"
plays a true route, earns nothing, and then puts you back where you were.

| As | You |
|-|-|
| a goat | leap up shelves, and spring off awnings |
| a boat | can't leap, but slide, and sail the basins |
| a coat | glide, and rise on the dryers' hot air |
| a note | bounce from whistler to whistler |
| a cat | climb striped poles |
| a hat | skim level across gaps |
| a bat | fall upward, and hang from ceilings |
| a ghost | pass through paper walls, and paper floors too |
| toast | pop straight up |
| post | go in at one letterbox, and out at its twin |

The brief left these open:

- A barber's sign lists all that he mishears. He passes any other word on correctly.
- A barber won't listen twice running, but will again once you've sat with another.
- Nobody mishears you in the last chair, which is the mayor's.
- Firecrackers, sinking in water and leaving the page are falls. A fall before your first chair
  returns you to the start.
- A wrong chair can put the truth out of reach until you start the street over.
- Every street is open from the first. Your parades are kept in the browser.

## The rules, and how they're kept

**Proved,** for any keys, of each step that doesn't panic:

- You change only in a chair, and only to what its barber makes of your word.
- A barber's answer depends on nothing but his sign and the word. It's on his sign, or else the word
  isn't listed and is unchanged.
- A fall counts down, and puts you in your last chair as the word that you were. What counts as a
  fall, and that a chair catches you when you land in it, are only tested.
- A street ends only in the mayor's chair, as the word that reached it.
- Every street can be finished as a goat. The build plays a recorded route for each one through the
  real rules, and the claim is that all of them arrive as goats.
- Moving never lifts a boat. Only a goat springs off an awning, a note off a whistler, and only a
  cat climbs, a hat skims, and post is delivered. The rest of how each word moves is only tested.
- Recording a parade in the album adds that one, and loses none. Saving the album is only tested.

**Only tested:**

- An explorer plays each street, changing keys every eighth tick. From every chair that it reaches,
  some parade can still be reached, and standing still is safe. It finds just the endings that the
  list of streets offers, and no way to arrive without being misheard. It doesn't try every move.
- Random keys never put you inside a wall, and every mishearing is a rhyme or a near miss.
- The page: keys, touch, pausing, saving, the captions and the tally. The canvas is checked at a few
  pixels, and otherwise by eye. Nobody has listened to the sound.

## The code

It's in site/src. rules/ has the game in whole numbers, with no vars or views, and journey.stet is
the place to start. paint/ has the brush and all that it paints, so there are no pictures or fonts
to load. game.stet has the page's state, and stage.stet its frame loop.

The streets are text files in rules/plans, whose symbols are in rules/street.stet. If a change to a
plan or a gait breaks a recorded route, this finds a new one:

    stet eval site/src/rules/town.stet -v --for 2m 'route_for(:goat, levels[0].street)'

The page uses Stet's look, dialog, tooltips and icons. It leaves out widgets/shortcuts, which runs a
command on a press: most keys here are held, and the four others share their handler.
