@import "stet/look";

@palette { color: #ffc44a }

/* These are the picture's colors, from src/art/picture.stet. */
:root {
  --ink: #18122e;
  --indigo: #3a367a;
  --red: #e2443e;
  --gold: #ffc44a;
  --cream: #fff2d6;
}

:root, body, main { color: var(--cream); background: var(--ink); }

main {
  display: grid;
  grid-template: minmax(0, 1fr) auto / minmax(0, 1fr);
  height: 100dvh;
  font: bold 1rem/1.35 ui-monospace, Menlo, Consolas, "DejaVu Sans Mono", monospace;
}

canvas { display: block; width: 100%; height: 100%; object-fit: contain; image-rendering: pixelated; }

.stage {
  display: grid;
  grid-template: minmax(0, 1fr) auto / minmax(0, 1fr);
  cursor: pointer;
  touch-action: none;
  user-select: none;
  -webkit-user-select: none;
  -webkit-touch-callout: none;
  -webkit-tap-highlight-color: transparent;
}

/* A tall window has room for somewhere to put a thumb that doesn't hide the picture. */
.pad {
  display: none;
  margin: 0.25rem 1rem 1.25rem;
  padding: 1.25rem;
  font-size: 1.25rem;
  color: var(--ink);
  text-align: center;
  background: var(--gold);
  box-shadow: 0 6px 0 var(--red);
}

.pad.held { translate: 0 6px; box-shadow: none; }

@media (max-aspect-ratio: 3 / 5) {
  .pad { display: block; }
}

footer {
  display: flex;
  gap: 0.5rem;
  align-items: center;
  justify-content: center;
  padding: 0.5rem max(1rem, 50vw - 33rem);
  border-top: 3px solid var(--indigo);
}

/* There's room for the longest caption, so that the picture doesn't jump when one changes. */
footer p { flex: 1; align-content: center; min-height: 2lh; margin: 0; }

footer button {
  min-width: 7.5rem;
  font: inherit;
  color: var(--cream);
  background: var(--indigo);
  border: 0;
  border-radius: 0;
}

footer button:hover:enabled { color: var(--ink); background: var(--gold); }
footer button:disabled { color: var(--indigo); background: var(--ink); opacity: 1; }
footer button:focus-visible { outline: 3px solid var(--gold); }

@media (max-width: 56rem) {
  footer { font-size: 0.8125rem; }
}

/* On a phone that's held upright, the caption has a row of its own. */
@media (max-width: 40rem) {
  footer { flex-wrap: wrap; font-size: 0.9375rem; }
  footer p { flex-basis: 100%; min-height: 4lh; text-align: center; }
}
