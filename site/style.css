@import "stet/look";

@palette { color: #ffc44a }

/* These are the picture's colors, from src/art/picture.stet. */
:root {
  --ink: #18122e;
  --indigo: #3a367a;
  --red: #e2443e;
  --gold: #ffc44a;
  --cream: #fff2d6;
}

:root, body { color: var(--cream); background: var(--ink); }

main { display: grid; grid-template: minmax(0, 1fr) auto / minmax(0, 1fr); height: 100dvh; }

canvas { display: block; width: 100%; height: 100%; object-fit: contain; image-rendering: pixelated; }

.stage {
  display: grid;
  grid-template: minmax(0, 1fr) auto / minmax(0, 1fr);
  cursor: pointer;
  touch-action: none;
  user-select: none;
  -webkit-user-select: none;
  -webkit-touch-callout: none;
  -webkit-tap-highlight-color: transparent;
}

footer {
  display: flex;
  gap: 0.5rem;
  align-items: center;
  justify-content: center;
  padding: 0.5rem max(1rem, 50vw - 33rem);
  border-top: 3px solid var(--indigo);
}

footer button {
  min-width: 7.5rem;
  font: inherit;
  color: var(--cream);
  background: var(--indigo);
  border: 0;
  border-radius: 0;
}

footer button:hover:enabled { color: var(--ink); background: var(--gold); }
footer button:disabled { color: var(--indigo); background: var(--ink); opacity: 1; }
footer button:focus-visible { outline: 3px solid var(--gold); }
