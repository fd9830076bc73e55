@import "stet/look";

@palette { color: #b92f1a }

:root {
  --paper: #f8efdb;
  --ink: #14110f;
  --soot: #3b3742;
  --faded: #6b5c4c;
  --vermilion: #b92f1a;
  --timber: #80512f;
  --radius: 3px;
  --font-size: 17px;
  --font-sans: "Iowan Old Style", "Palatino Linotype", Palatino, Georgia, serif;
  --font-heading: var(--font-sans);
}

main {
  position: relative;
  display: flex;
  flex-direction: column;
  height: 100dvh;
  overflow: hidden;
  background: var(--paper);
  color: var(--ink);
}

h1, h2, p { margin: 0 }

.stage {
  flex: 1 1 0;
  width: 100%;
  min-height: 0;
  outline: none;
}

/* The bars above and below a street. */

.bar {
  display: flex;
  align-items: center;
  padding: 0.2rem 0.5rem 0.2rem 1rem;
  border-bottom: 2px solid var(--soot);
  white-space: nowrap;
}

.bar h1 {
  flex: 1;
  overflow: hidden;
  font-size: 1.2rem;
  text-overflow: ellipsis;
}

/* Its height is fixed, so that the street doesn't change size when the words do. */
.caption {
  display: flex;
  flex: none;
  flex-direction: column;
  justify-content: center;
  height: 3.9rem;
  padding: 0 1rem;
  border-top: 2px solid var(--soot);
  line-height: 1.3;
  text-align: center;
}

.advice { font-size: 1.2rem }
.advice strong { color: var(--vermilion) }
.gossip, .chain { color: var(--faded); font-style: italic }

/* The card over a parade. */

.notice {
  position: absolute;
  inset: auto 0 2.5vh;
  display: grid;
  gap: 0.55rem;
  justify-items: center;
  width: min(42rem, 94vw);
  margin: 0 auto;
  padding: 0.9rem 1.4rem;
  border-inline: 7px solid var(--timber);
  background: var(--paper);
  box-shadow: 5px 6px 0 #2a263344;
  line-height: 1.3;
  text-align: center;
}

.notice h1 {
  padding: 0.15rem 0.7rem;
  border: 2px solid;
  font-size: 1.05rem;
  letter-spacing: 0.04em;
  rotate: -2deg;
}

.notice footer { display: flex; flex-wrap: wrap; gap: 0.5rem; justify-content: center }
.seal { background: var(--vermilion); color: var(--paper) }
.verse { font-size: 1.35rem; font-style: italic }

/* The directory of streets. */

.directory {
  width: min(58rem, 94vw);
  max-width: none;
  border-inline: 7px solid var(--timber);
  background: var(--paper);
  color: var(--ink);
}

.directory header { display: flex; gap: 1rem; align-items: start; justify-content: space-between }

.streets {
  display: grid;
  grid-template-columns: repeat(auto-fill, minmax(14.5rem, 1fr));
  gap: 0.7rem;
}

.street {
  display: grid;
  gap: 0.5rem;
  align-content: start;
  justify-content: start;
  padding: 0.7rem 0.8rem;
  border: 1px solid #d8c7a4;
  background: #fdf8ea;
  text-align: left;
}

.street:hover { border-color: var(--vermilion) }
.stamps { display: flex; flex-wrap: wrap; gap: 0.3rem }

.stamp {
  display: grid;
  place-items: center;
  width: 2.7rem;
  height: 2.7rem;
  border: 1.5px dashed;
  border-radius: 4px;
  color: var(--faded);
}

canvas.stamp { border-style: solid }
.stamp.truth { color: var(--vermilion) }
canvas.stamp.truth { background: #f8dc9a }
