/* The colors, the stage and the buttons. A sheet in src/ styles just its own file's views. */
@import "stet/look";

@palette { color: #d2352f; gray: warm }

:root {
  --night: #1b1730;
  --cream: #fff4dc;
  --gold: #ffc857;
  --red: #d2352f;
  --green: #6fe0a0;
  --font-heading: "Iowan Old Style", "Palatino Linotype", Palatino, Georgia, "Liberation Serif", serif;
  color-scheme: dark;
}

html, body {
  margin: 0;
  background: var(--night);
  color: var(--cream);
}

.stage {
  position: relative;
  overflow: hidden;
  user-select: none;
  -webkit-user-select: none;
}

#stage {
  display: block;
  width: 100%;
  object-fit: cover;
  outline: none;
  cursor: pointer;
  touch-action: none;
  -webkit-tap-highlight-color: transparent;
}

/* In a low window the stage fills the screen. Once it's no longer the button, a finger can scroll. */
.stage:has(.result) #stage { touch-action: pan-y }

button.call, button.quiet {
  height: auto;
  padding: 9px 22px;
  border: 0;
  border-radius: 99px;
  font-size: 1.02rem;
  font-weight: 700;
}

button.call { background: var(--gold); color: var(--night) }
button.call:hover { background: #ffd985 }
button.quiet { background: rgb(255 244 220 / 0.14); color: var(--cream) }
button.quiet:hover { background: rgb(255 244 220 / 0.24) }
button.quiet[aria-pressed="true"] { background: var(--cream); color: var(--night) }

/* Pause and Sound are the tools, and they have five places. */
.tools {
  --foot: auto 16px 9px auto;
  --left-side: 108px auto auto 8px;
  --band-left: auto auto 67px 8px;
  --band-right: auto 8px 67px auto;
  --top-corner: 2px 2px auto auto;
  position: absolute;
  z-index: 1;
  display: flex;
  gap: 8px;
}

/* The place depends on which panel is up. */
.tools { inset: var(--with-no-panel) }
.stage:has(.title) .tools { inset: var(--with-title) }
.stage:has(.paused) .tools { inset: var(--with-pause) }
.stage:has(.result) .tools { inset: var(--with-result) }

/* Each kind of window below names all four of its places, and the last that fits is the one that's
   used. A wide window has room at the foot, beside the coach. */
.tools {
  --with-no-panel: var(--foot);
  --with-title: var(--foot);
  --with-pause: var(--foot);
  --with-result: var(--foot);
}

/* In a narrow one, the coach has the foot until the result, and the girl has the right side. A
   panel covers the left side, so Sound then goes on the band, over the roses that are past. */
@media (max-width: 640px) {
  .tools {
    --with-no-panel: var(--left-side);
    --with-title: var(--band-left);
    --with-pause: var(--band-left);
    --with-result: var(--foot);
    flex-direction: column-reverse;
  }
}

/* If it's low too, the title and the pause come down over the band, with their own buttons. */
@media (max-width: 640px) and (max-height: 420px) {
  .tools {
    --with-no-panel: var(--left-side);
    --with-title: var(--top-corner);
    --with-pause: var(--band-right);
    --with-result: var(--foot);
  }
}

/* So does any panel with a font of over 16px, which is what this height tests for. Its heading
   makes room for Sound. */
@media (max-width: 640px) and (max-height: calc((1em - 16px) * 10000)) {
  .tools {
    --with-no-panel: var(--left-side);
    --with-title: var(--top-corner);
    --with-pause: var(--top-corner);
    --with-result: var(--top-corner);
  }

  .panel > :is(h1, h2) { padding-right: 20px }
}

.tools button {
  width: 42px;
  height: 42px;
  padding: 0;
  border: 0;
  border-radius: 50%;
  background: rgb(27 23 48 / 0.55);
  color: var(--cream);
}

.tools button:hover { background: var(--night) }
