# Reviews

## 2027-01-08, at 4dff827

One small bug, which few players would meet. Nothing wrong was found in the rules, the notice, going
back or the album.

### The bug

**A very long chain squeezes the parade off a small phone, and then its buttons.**

- Input: at 320×568, in Paper Screen Court, sit with Nervous Nye, Hungry Hob and Pale Pao. Go back
  down to Hob and up to Pao 45 more times, which is several minutes' play, and then go to the mayor.
- Right answer: the mayor leads the ghost, above a card whose buttons can be reached. The brief
  promises the parade, and README.md says that no card hides it. Nothing limits a chain's length.
- What it did: the card lists all 94 words, and the parade is 0 pixels high. After 40 rounds it's 31
  pixels, and after 15 it's fine. After 55, "Next street" is below the screen, and a swipe doesn't
  bring it up. The parade is still saved in the album.

### For the owner to decide

- **Tabby Tse stops a hat, though his sign lists only a coat.** This is README.md's open question,
  and it breaks the last ticket's main rule. In Hatters' Cross, sit with Dee, Tabby and Chu, and
  skim back to Tabby. He sits you down, the chain gains "Tabby Tse: hat, heard right", and R now
  returns you to him. It can't simply be dropped, since the street can't be won without it. But the
  signs and the map tell a player that this move does nothing, so the street can be solved only by
  accident or by "Show me". Its motto hints at sitting with another barber, which points to Felix
  Fong, who loses the goat.
- **An album that can't be read shows as empty, without a word.** You've accepted this for an
  unknown word. It's also what happens if the text is cut short. The next parade starts a new album,
  and the old text goes to "album.unread", from which the page can't bring it back.
- **G does nothing on a keyboard that's set to Russian.** G, L, R, U and M go by the letter, while
  the movement keys go by their place. Each has a button too.

### What was tried

All of it was in Chromium, with real key, mouse and touch events, but for the last item.

- A route to every chair and word, and to every ending, in all nine streets. The caption, the notice
  and the chain were read at each. So were R and U at each chair, and the album at the end.
- "Show me" in every street, and 3,750 random steps of moving, R, U, looking ahead and picking
  lines, with the chain checked against the signs.
- Seven keys and tools in the pause after arriving, and double clicks and taps on "Gossip" and
  "Streets", in nine windows.
- Two tabs earning parades, storage that's full or blocked, and four damaged or foreign albums.
- By eye: every map, dark mode, and four streets on the smallest phone, upright and on its side.
- A third search from each of the five lost causes, with keys changed on any tick, through up to ten
  million states. It merges states that are close, and found no way out that the surveyor misses.

Not tried: a real phone, another browser, a screen reader, the sound, or killing the browser.

## 2027-01-08, a second look, at e515ba0

Three bugs, all in how the page meets the browser, and none that loses a parade or gives a wrong
notice. The code is as it was for the review above, so its bug and its questions still stand.

### The bugs

**1. When the browser's graphics are reset, the street vanishes and doesn't come back.**

- Input: in Chromium with an accelerated canvas, begin Lather Lane, and end the browser's GPU
  process, as a driver's reset would. I used DevTools' `Browser.crashGpuProcess`, with the flags
  `--enable-gpu --use-gl=angle --use-angle=swiftshader --enable-unsafe-swiftshader
  --ignore-gpu-blocklist --enable-gpu-rasterization`. Wait half a minute, and hold →.
- Right answer: the street is painted again. The browser gives the canvas back within seconds, and
  the journey goes on, but nobody can play without seeing what to stand on.
- What it did: the ground, walls, shelves, awnings, names and sky are gone, though the walls still
  stop you. All that moves leaves a trail, so there's a row of goats on blank paper. R, opening the
  gossip and Start over don't mend it. Picking another street does, which drops the journey, and so
  does changing the window's height.

**2. On a touch screen, the tools do nothing while a thumb is on an arrow.**

- Input: at 844×390, in Lather Lane, hold → with one finger, and tap "Gossip" with another.
- Right answer: the street pauses on the gossip, as it does for G while the → key is held. The game
  is played with two thumbs, and a pause is most wanted in the middle of a move.
- What it did: nothing, then or when the thumb was lifted, and the goat ran on. It's the same for
  "Streets", "Last chair", "Look ahead", "Show me" and "Mute". Each works with no other finger down.

**3. With large text in a low window, the gossip has no chain.**

- Input: set the browser's font size to 24, which is Chrome's "Very large". At 1280×600, as on a
  small laptop, sit with Hal and Tam in Whistlers' Yard, and open the gossip.
- Right answer: three lines that can be read and picked. README.md gives the sheet a map and a
  chain, and the sheet itself says "Pick a line to go back to it."
- What it did: the map takes all the room. The chain is 11 pixels high, with no word showing, and at
  1024×600 it's 0. The sheet doesn't scroll. A window that's 650 high has room for one line, and U
  is still a way back.

### For the owner to decide

- **Should half a phone's screen be enough?** README.md starts at 320×568 and 568×320. At 360×370,
  with ordinary text, the chain is 10 pixels high, as in bug 3. At 360×340, the advice is a narrow
  column that runs over the street and off the screen.
- **Should the album show in a dark high-contrast theme?** With forced colors, its stamps are black
  ink on black, so little but a red scarf and the eyes can be seen. The map's lit lines aren't lit
  either. The street itself is fine.
- **Should a thumb that slides from → to ← turn you?** It keeps → held until it's lifted. That looks
  deliberate, but the two buttons are side by side, and a note has to be steered back and forth.
- **A key that's down as you leave the page is still held when you come Back,** even if it was let
  go meanwhile. Going to another tab lets go of it, as it should.

### What was tried

All of it was on the release build in Chromium, but for the last item.

- The real Web Audio, by measuring what it puts out: a leap, a whole "Show me", muting and unmuting,
  and both after a reload. It sounds when it should, is silent when muted, and never clips.
- The focus: clicks on the caption, the street's name and the margin, tabbing through the tools, and
  arriving with a tool in focus. The names that a screen reader gets, in a street and both sheets.
- Two fingers at once, and a finger that's on ↑ when "Next street" appears under it.
- Three font sizes in 99 windows, zoom up to 400%, forced colors, and windows from 1×1 to 5120×400.
  Resizing in The Mayor's Mile, and a frame clock that has run for 90 days.
- Killing the browser. A parade was lost a second after it began, as README.md allows, and kept
  after 15 seconds.
- Whether the surveyor allows any move from a chair to another, or to the mayor, that the explorer
  doesn't play. It allows none, in any street, so it leaves no room for an unlisted ending.

Not tried: a real phone or graphics card, another browser, a screen reader, or listening.
