@import "stet/look";

@palette { color: #ffc44a }

/* These are the picture's colors, from src/art/picture.stet. */
:root {
  --ink: #18122e;
  --indigo: #3a367a;
  --red: #e2443e;
  --gold: #ffc44a;
  --cream: #fff2d6;
}

:root, body, main { color: var(--cream); background: var(--ink); }

main {
  display: grid;
  grid-template: minmax(0, 1fr) auto / minmax(0, 1fr);
  height: 100dvh;
  font: bold 1rem/1.35 ui-monospace, Menlo, Consolas, "DejaVu Sans Mono", monospace;
}

canvas { display: block; width: 100%; height: 100%; object-fit: contain; image-rendering: pixelated; }

.stage {
  grid-area: 1 / 1;
  display: grid;
  grid-template: minmax(0, 1fr) auto / minmax(0, 1fr);
  cursor: pointer;
  touch-action: none;
  user-select: none;
  -webkit-user-select: none;
  -webkit-touch-callout: none;
  -webkit-tap-highlight-color: transparent;
}

/* A tall window has room for somewhere to put a thumb that doesn't hide the picture. */
.pad {
  display: none;
  margin: 0.25rem 1rem 1.25rem;
  padding: 1.25rem;
  font-size: 1.25rem;
  color: var(--ink);
  text-align: center;
  background: var(--gold);
  box-shadow: 0 6px 0 var(--red);
}

.pad.held { translate: 0 6px; box-shadow: none; }

@media (max-aspect-ratio: 3 / 5) {
  .pad { display: block; }
}

/* The stamp card lies over the picture, and its rows shrink to fit a short window. */
.picker {
  z-index: 1;
  display: flex;
  flex-direction: column;
  grid-area: 1 / 1;
  place-self: center;
  width: min(100% - 0.5rem, 36rem);
  height: min(100% - 0.5rem, 32rem);
  overflow: auto;
  font-size: clamp(0.75rem, 3.4vmin, 1rem);
  color: var(--ink);
  background: var(--cream);
  border: 4px solid var(--red);
  scrollbar-color: var(--red) var(--cream);
}

.picker h2 {
  padding: 0.75rem;
  margin: 0;
  font: inherit;
  font-size: 1.25em;
  color: var(--ink);
  text-align: center;
  text-transform: uppercase;
  background: var(--gold);
}

.stamp-card { display: grid; flex: 1; grid-template-rows: auto repeat(8, minmax(1.5rem, 1fr)); padding: 1vmin; }
.stamp-card [role=row] { display: grid; grid-template-columns: 11.5ch repeat(7, minmax(0, 1fr)); }
.stamp-card [role=columnheader] { color: var(--indigo); text-align: center; }
.stamp-card [role=columnheader]:first-child { text-align: end; }
.stamp-card [role=rowheader] { align-self: center; text-transform: capitalize; }
.stamp-card [role=gridcell] { position: relative; }

.stamp-card button {
  all: unset;
  position: absolute;
  inset: 0;
  display: grid;
  place-content: center;
  container-type: size;
  cursor: pointer;
  outline: 1px solid var(--indigo);
  outline-offset: -3px;
  -webkit-tap-highlight-color: transparent;
}

.stamp-card button:is(:hover, :focus) { background: var(--gold); }
.stamp-card button:focus { outline: 3px solid var(--ink); }

.stamp { display: grid; place-content: center; width: 80cqmin; height: 80cqmin; color: var(--cream); background: var(--red); }
.stamp svg { width: 64cqmin; height: 64cqmin; shape-rendering: crispEdges; }

footer {
  display: flex;
  gap: 0.5rem;
  align-items: center;
  justify-content: center;
  padding: 0.5rem max(1rem, 50vw - 33rem);
  border-top: 3px solid var(--indigo);
}

/* There's room for the longest caption, so that the picture doesn't jump when one changes. */
footer p { flex: 1; align-content: center; min-height: 2lh; margin: 0; }

footer button {
  min-width: 7.5rem;
  font: inherit;
  color: var(--cream);
  background: var(--indigo);
  border: 0;
  border-radius: 0;
}

footer button:hover:enabled { color: var(--ink); background: var(--gold); }
footer button:disabled { color: var(--indigo); background: var(--ink); opacity: 1; }
footer button:focus-visible { outline: 3px solid var(--gold); }

/* Practice has four buttons, which leave the caption less width. */
@media (max-width: 68rem) {
  .practice p { min-height: 3lh; }
}

@media (max-width: 56rem) {
  footer { font-size: 0.8125rem; }
  footer button { flex-direction: column; gap: 0; min-width: 4rem; padding: 0.125rem 0.25rem; font-size: 0.8125rem; }
}

@media (max-width: 40rem) {
  .practice p { min-height: 4lh; }
}

/* On a phone that's held upright, the caption has a row of its own. */
@media (max-width: 40rem) and (orientation: portrait) {
  footer { flex-wrap: wrap; font-size: 0.9375rem; }
  footer button { flex: 1; max-width: 7.5rem; }
  footer p { flex-basis: 100%; min-height: 4lh; text-align: center; }
}

/* On one that's held sideways, the picture needs all the height it can get to keep its lettering. */
@media (max-height: 30rem) and (orientation: landscape) {
  footer { padding-block: 0.125rem; font-size: 0.75rem; line-height: 1.15; }
  .picker h2 { display: none; }
}
