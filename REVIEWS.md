# Reviews

## 2027-01-08, at 4dff827

One small bug, which few players would meet. Nothing wrong was found in the rules, the notice, going
back or the album.

### The bug

**A very long chain squeezes the parade off a small phone, and then its buttons.**

- Input: at 320×568, in Paper Screen Court, sit with Nervous Nye, Hungry Hob and Pale Pao. Go back
  down to Hob and up to Pao 45 more times, which is several minutes' play, and then go to the mayor.
- Right answer: the mayor leads the ghost, above a card whose buttons can be reached. The brief
  promises the parade, and README.md says that no card hides it. Nothing limits a chain's length.
- What it did: the card lists all 94 words, and the parade is 0 pixels high. After 40 rounds it's 31
  pixels, and after 15 it's fine. After 55, "Next street" is below the screen, and a swipe doesn't
  bring it up. The parade is still saved in the album.

### For the owner to decide

- **Tabby Tse stops a hat, though his sign lists only a coat.** This is README.md's open question,
  and it breaks the last ticket's main rule. In Hatters' Cross, sit with Dee, Tabby and Chu, and
  skim back to Tabby. He sits you down, the chain gains "Tabby Tse: hat, heard right", and R now
  returns you to him. It can't simply be dropped, since the street can't be won without it. But the
  signs and the map tell a player that this move does nothing, so the street can be solved only by
  accident or by "Show me". Its motto hints at sitting with another barber, which points to Felix
  Fong, who loses the goat.
- **An album that can't be read shows as empty, without a word.** You've accepted this for an
  unknown word. It's also what happens if the text is cut short. The next parade starts a new album,
  and the old text goes to "album.unread", from which the page can't bring it back.
- **G does nothing on a keyboard that's set to Russian.** G, L, R, U and M go by the letter, while
  the movement keys go by their place. Each has a button too.

### What was tried

All of it was in Chromium, with real key, mouse and touch events, but for the last item.

- A route to every chair and word, and to every ending, in all nine streets. The caption, the notice
  and the chain were read at each. So were R and U at each chair, and the album at the end.
- "Show me" in every street, and 3,750 random steps of moving, R, U, looking ahead and picking
  lines, with the chain checked against the signs.
- Seven keys and tools in the pause after arriving, and double clicks and taps on "Gossip" and
  "Streets", in nine windows.
- Two tabs earning parades, storage that's full or blocked, and four damaged or foreign albums.
- By eye: every map, dark mode, and four streets on the smallest phone, upright and on its side.
- A third search from each of the five lost causes, with keys changed on any tick, through up to ten
  million states. It merges states that are close, and found no way out that the surveyor misses.

Not tried: a real phone, another browser, a screen reader, the sound, or killing the browser.
