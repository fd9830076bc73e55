@import "stet/look";

@palette { color: #b92f1a }

:root {
  --paper: #f8efdb;
  --bright-paper: #fdf8ea;
  --sheer-paper: #fdf8eabb;
  --aged-paper: #ecdcb8;
  --paper-edge: #d8c7a4;
  --ink: #14110f;
  --soot: #3b3742;
  --faded: #6b5c4c;
  --vermilion: #b92f1a;
  --timber: #80512f;
  --radius: 3px;
  --font-size: 17px;
  --font-sans: "Iowan Old Style", "Palatino Linotype", Palatino, Georgia, serif;
  --font-heading: var(--font-sans);
}

/* Each part's rules are together: the usual ones first, and then those for other windows.

   A size such as max(560px, 35rem) grows with the browser's font, since large text needs more room.
   It doesn't shrink for small text, since some of the room is in px. A size that's in px alone is
   for phones, and leaves large text on a laptop as it is. */

/* The page, and what several parts share. */

body { background: var(--soot) }

main {
  position: relative;
  display: flex;
  flex-direction: column;
  max-width: 240dvh;
  height: 100dvh;
  margin-inline: auto;
  overflow: hidden;
  background: var(--paper);
  color: var(--ink);
}

h1, h2, p { margin: 0 }
.seal { background: var(--vermilion); color: var(--paper) }
.news, .words, .street small { color: var(--faded); font-style: italic }
:is(.parade-card footer, dialog header) button:not(.primary, :hover) { background: var(--aged-paper) }

/* The stage. */

.stage {
  flex: 1 1 0;
  width: 100%;
  min-height: 0;
  outline: none;
}

/* A street is always shown at its full height, so a tall stage would show too little of its length. */
@media (orientation: portrait) {
  .on-street .stage { max-height: 125vw }
}

/* The bar above a street. */

.bar {
  container-type: inline-size;
  display: flex;
  align-items: center;
  padding: 0.2rem 0.5rem 0.2rem 1rem;
  border-bottom: 2px solid var(--soot);
  white-space: nowrap;
}

.bar [aria-pressed=true] { background: #f3d48a }

.bar h1 {
  flex: 1;
  overflow: hidden;
  font-size: 1.2rem;
  text-overflow: ellipsis;
}

/* These go by the bar, since in a low window it's narrower than the window. As it narrows, the
   tools get tighter, then lose their keys, and then their labels. */
@container (width > max(1026px, 64.125rem)) and (max-width: max(1380px, 86.25rem)) {
  .bar button { padding-inline: 0.45rem; font-size: 0.88rem }
}

@container (max-width: max(1180px, 73.75rem)) {
  .bar kbd { display: none }
}

@container (max-width: max(1026px, 64.125rem)) {
  .bar button { padding-inline: 0.7rem }
  .bar button > span { display: none }
}

@media (orientation: portrait) {
  .bar h1 { font-size: 1rem }
  .bar button { min-width: 0; padding-inline: 0.5rem }
}

/* Here the street's name and the tools need a row each. */
@media (max-width: 520px) and (orientation: portrait) {
  .bar { flex-wrap: wrap; padding: 0.2rem 0.2rem 0 }
  .bar h1 { flex-basis: 100%; line-height: 1.2; text-align: center }
  .bar button { flex: auto; padding-inline: 0 }
}

@media (max-height: 560px) {
  .bar { padding-block: 0 }
}

@media (max-width: max(700px, 43.75rem)), (max-height: max(560px, 35rem)) {
  .bar h1 { font-size: 1rem }
}

/* The caption below a street, with its advice, its news and the notice. */

/* Its height is fixed, so that the street doesn't change size when the words do. */
.caption {
  display: flex;
  flex: none;
  flex-direction: column;
  justify-content: center;
  height: 3.9rem;
  padding: 0 1rem;
  border-top: 2px solid var(--soot);
  line-height: 1.3;
  text-align: center;
}

.advice { font-size: 1.2rem }
.advice strong { color: var(--vermilion) }

/* The notice that the goat is lost goes above the advice. What doesn't fit in the caption lies over
   the earth at the foot of the street, where there's never a sign. */
.caption:has(.notice) { justify-content: flex-end; padding-bottom: 0.2rem }
.caption:has(.notice) .advice { background: var(--paper) }

.notice {
  order: -1;
  align-self: center;
  padding: 0.05rem 0.6rem;
  border-radius: var(--radius);
  background: var(--vermilion);
  color: var(--paper);
  line-height: 1.2;
}

/* The touch pad lies over each end. */
@media (pointer: coarse) and (orientation: landscape) {
  .caption { padding-inline: 10rem 5.5rem }
}

@media (max-width: max(1050px, 65.625rem)) {
  .advice { font-size: 1rem }
  .news, .notice { font-size: 0.9rem }
}

@media (orientation: portrait) {
  .caption { height: 5.8rem }
}

/* This is in px alone, or large text would lose the news on a laptop. There the street gives up the
   room that the caption needs. */
@media (max-height: 560px) {
  .caption { height: 2.7rem }
  .caption:has(.notice) p { font-size: 0.85rem; line-height: 1.15 }
  .news { display: none }
}

/* The touch pad. */

.pad {
  position: absolute;
  inset: auto 0 0;
  display: none;
  gap: 0.6rem;
  align-items: center;
  padding: 0.6rem;
  pointer-events: none;
}

.pad button {
  width: 4.2rem;
  height: 4.2rem;
  border: 2px solid var(--soot);
  border-radius: 50%;
  background: var(--sheer-paper);
  font-size: 1.7rem;
  pointer-events: auto;
  touch-action: none;
  -webkit-user-select: none;
  user-select: none;
}

.pad button:last-child { margin-left: auto }
.pad button.held { background: var(--vermilion); color: var(--paper) }

@media (pointer: coarse) {
  .pad { display: flex }
}

@media (orientation: portrait) {
  .pad { position: static; margin-block: auto }
}

/* The card over a parade. It may cover the road and the crowd, which are the lowest 270 of the
   painting's 800 units. If it needs more room than that, the painting shrinks. */

main:is(.on-title, .on-parade) {
  display: grid;
  grid-template: minmax(0, 530fr) minmax(min-content, 270fr) / 100%;
  background: var(--soot);
}

:is(.on-title, .on-parade) .stage { height: calc(100% * 800 / 530) }

.parade-card {
  position: relative;
  align-self: end;
  display: grid;
  gap: 0.55rem;
  justify-items: center;
  width: min(42rem, 94%);
  margin: 0 auto 2.5vh;
  padding: 0.9rem 1.4rem;
  border-inline: 7px solid var(--timber);
  background: var(--paper);
  box-shadow: 5px 6px 0 #2a263344;
  line-height: 1.3;
  text-align: center;
}

.parade-card h1 {
  padding: 0.15rem 0.7rem;
  border: 2px solid;
  font-size: 1.05rem;
  letter-spacing: 0.04em;
  rotate: -2deg;
}

.parade-card footer { display: flex; flex-wrap: wrap; gap: 0.5rem; justify-content: center }
.parade-card strong { white-space: nowrap }
.verse { font-size: 1.35rem; font-style: italic }

@media (orientation: portrait) {
  .parade-card { padding-inline: 0.5rem; font-size: 0.88rem }
  .verse { font-size: 1.05rem }
}

/* This is in px alone, since on a laptop the painting shrinks to make room for large text. */
@media (max-height: 560px) {
  .parade-card { gap: 0.2rem; width: 94%; margin-bottom: 0; padding: 0.3rem; font-size: 0.8rem }
  .parade-card h1, .verse { font-size: 0.9rem }
  .verse br { display: none }
}

/* The frame of both sheets. */

.directory, .gossip {
  max-width: none;
  border-inline: 7px solid var(--timber);
  background: var(--paper);
  color: var(--ink);
}

dialog header { display: flex; flex-wrap: nowrap; align-items: start; justify-content: space-between }

/* The directory of streets. */

.directory { width: min(58rem, 94vw) }

.streets {
  display: grid;
  grid-template-columns: repeat(auto-fill, minmax(14.5rem, 1fr));
  gap: 0.7rem;
}

.street {
  display: grid;
  gap: 0.5rem;
  align-content: start;
  justify-content: start;
  padding: 0.7rem 0.8rem;
  border: 1px solid var(--paper-edge);
  background: var(--bright-paper);
  text-align: left;
}

.street:hover { border-color: var(--vermilion) }
.here { justify-self: start; padding: 0.1rem 0.5rem; font-size: 0.85rem; rotate: -2deg }
.stamps { display: flex; flex-wrap: wrap; gap: 0.3rem }

.stamp {
  display: grid;
  place-items: center;
  width: 2.7rem;
  height: 2.7rem;
  border: 1.5px dashed;
  border-radius: 4px;
  color: var(--faded);
}

canvas.stamp { border-style: solid }
.stamp.truth { color: var(--vermilion) }
canvas.stamp.truth { background: #f8dc9a }

/* The gossip. The sheet never scrolls as a whole, so that Close and the map stay in view. */

.gossip {
  display: grid;
  grid-template: "header" auto "map" auto "chain" minmax(0, 1fr) / minmax(0, 1fr);
  gap: 0.6rem;
  width: 96vw;
  max-height: 96dvh;
  padding: 0.8rem;
}

.gossip > * { margin: 0 }
.gossip header { grid-area: header; gap: 0.3rem }

/* In a small window it fills the screen. What counts as low grows with the font here, unlike for
   the caption and the card, since the map can't shrink to make room for large text. */
@media (max-width: max(700px, 43.75rem)), (max-height: max(560px, 35rem)) {
  .gossip {
    gap: 0.3rem;
    width: 100vw;
    height: 100dvh;
    max-height: none;
    margin: 0;
    padding: 0.3rem;
    border: none;
    border-radius: 0;
    font-size: 0.85rem;
  }

  .gossip h2 { font-size: 1rem }
  .gossip header p { margin: 0; font-size: 0.8rem; line-height: 1.1 }
}

/* A phone on its side, or large text in a low window, has room for the chain only beside the map. */
@media (max-height: max(560px, 35rem)) and (orientation: landscape) {
  .gossip { grid-template: "map header" auto "map chain" minmax(0, 1fr) / minmax(0, 1fr) 14.5rem }
}

/* The gossip's map. */

.map {
  grid-area: map;
  overflow: auto;
  background: var(--aged-paper);
  outline-offset: -2px;
}

/* Beside the chain, it's as high as the sheet. */
@media (max-height: max(560px, 35rem)) and (orientation: landscape) {
  .map { display: grid; align-items: safe center }
}

/* The street is as large as will fit, but a tile is never so small that a label needs more than
   the ten that it's given. The margins hold the rows of labels. */
.strip {
  --tile: clamp(0.75rem, (96vw - 3rem) / var(--columns), 2.6dvh);
  position: relative;
  width: calc(var(--tile) * var(--columns));
  height: calc(var(--tile) * 16);
  margin: 4.05em auto;
  font-size: max(0.8125rem, var(--tile) * 0.85);
  line-height: 1.25;
}

.strip > canvas { display: block; width: 100%; height: 100% }
.strip ul { margin: 0; padding: 0; list-style: none }

.strip li {
  position: absolute;
  top: 100%;
  width: max-content;
  margin: 0;
  padding: 1px 0.2em;
  border-inline: 2px solid var(--timber);
  text-align: center;
  translate: -50%;
}

.strip li:not(.seal) { background: var(--bright-paper) }
.strip li.above { top: auto; bottom: 100% }
.strip p { display: flex; gap: 0.2em; justify-content: center; margin: 0; padding-inline: 0.15em }
.strip p canvas { width: 1.25em; height: 1.25em }
.strip .lit { background: #f6d478 }

.me {
  position: absolute;
  padding: 0 0.25em;
  border-radius: var(--radius);
  line-height: 1.1;
  translate: -50% calc(-100% - var(--tile));
}

.me.hanging { translate: -50% var(--tile) }

/* The gossip's chain. */

.chain {
  display: grid;
  grid-area: chain;
  grid-template-columns: repeat(auto-fill, minmax(min(17rem, 100%), 1fr));
  gap: 0.3rem 0.7rem;
  counter-reset: line;
  align-content: start;
  padding: 0;
  overflow-y: auto;
}

.chain li { display: flex; gap: 0.3rem; align-items: center; margin: 0; counter-increment: line }
.chain li::before { content: counter(line) / ""; min-width: 1.2em; color: var(--faded); text-align: right }

.chain button {
  display: block;
  flex: 1;
  min-height: 2.4rem;
  padding: 0.2rem 0.5rem;
  border: 1px solid var(--paper-edge);
  background: var(--bright-paper);
  outline-offset: -2px;
  line-height: 1.3;
  text-align: left;
  white-space: normal;
}

.chain button:hover { border-color: var(--vermilion) }
.chain .seal { padding: 0 0.3rem; font-size: 0.85em; white-space: nowrap }
