@import "stet/look";

@palette { color: #d2352f; gray: warm }

:root {
  --night: #1b1730;
  --cream: #fff4dc;
  --gold: #ffc857;
  --red: #d2352f;
  --green: #6fe0a0;
  --font-heading: "Iowan Old Style", "Palatino Linotype", Palatino, Georgia, "Liberation Serif", serif;
  color-scheme: dark;
}

html, body {
  margin: 0;
  background: var(--night);
  color: var(--cream);
}

.stage {
  position: relative;
  overflow: hidden;
  user-select: none;
  -webkit-user-select: none;
}

#stage {
  display: block;
  width: 100%;
  object-fit: cover;
  outline: none;
  cursor: pointer;
  touch-action: none;
  -webkit-tap-highlight-color: transparent;
}

/* In a low window the stage fills the screen. Once it's no longer the button, a finger can scroll. */
.stage:has(.result) #stage { touch-action: pan-y }

button.call, button.quiet {
  height: auto;
  padding: 9px 22px;
  border: 0;
  border-radius: 99px;
  font-size: 1.02rem;
  font-weight: 700;
}

button.call { background: var(--gold); color: var(--night) }
button.call:hover { background: #ffd985 }
button.quiet { background: rgb(255 244 220 / 0.14); color: var(--cream) }
button.quiet:hover { background: rgb(255 244 220 / 0.24) }
button.quiet[aria-pressed="true"] { background: var(--cream); color: var(--night) }

.tools {
  position: absolute;
  z-index: 1;
  right: 16px;
  bottom: 9px;
  display: flex;
  gap: 8px;
}

.tools button {
  width: 42px;
  height: 42px;
  padding: 0;
  border: 0;
  border-radius: 50%;
  background: rgb(27 23 48 / 0.55);
  color: var(--cream);
}

.tools button:hover { background: var(--night) }

/* Here the coach needs the whole width, and the girl who holds the pole has the right side. */
@media (max-width: 640px) {
  .tools { inset: 108px auto auto 8px; flex-direction: column-reverse }

  /* A panel takes that place, so the button goes on the band, over the roses that are past. */
  .stage:has(.title, .paused) .tools { top: auto; bottom: 67px }

  /* The result has no coach under it. */
  .stage:has(.result) .tools { inset: auto 16px 9px auto }
}

/* Here the panels come down over the band, with their own buttons. */
@media (max-width: 640px) and (max-height: 420px) {
  .stage:has(.title) .tools { inset: 2px 2px auto auto }
  .stage:has(.paused) .tools { left: auto; right: 8px }
}

/* So does any panel with a font of over 16px, which is what this height tests for. */
@media (max-width: 640px) and (max-height: calc((1em - 16px) * 10000)) {
  .stage:has(.panel) .tools { inset: 2px 2px auto auto }
  .panel > :is(h1, h2) { padding-right: 20px }
}

/* The judges' table wraps, so that a phone needn't scroll it sideways. */
.figures table { width: 100% }
.figures tr { --row-background: var(--night) }
.figures :is(th, td) { padding: 6px; background: none; white-space: normal; vertical-align: top }
.figures td:is(:first-child, :last-child) { color: var(--gold); font-weight: 700 }

/* "Show me" goes under its figure's name, since a phone has no room for a fourth column. */
.figures td button.call { display: flex; margin-top: 4px; padding: 6px 9px; font-size: 0.8rem }
