/* A press on a panel goes through to the stage, unless it's on a button or the panel scrolls. */
.panel {
  position: absolute;
  z-index: 1;
  box-sizing: border-box;
  display: flex;
  flex-direction: column;
  align-items: start;
  gap: 14px;
  overflow: hidden auto;
  padding: 22px 24px;
  border-radius: 14px;
  background: rgb(27 23 48 / 0.86);
  box-shadow: 0 0 0 1px rgb(255 200 87 / 0.35), 0 12px 40px rgb(27 23 48 / 0.4);
  pointer-events: none;
}

.panel > * { flex: none; margin: 0; pointer-events: none }
button { pointer-events: auto }

/* The words that don't fit scroll behind the buttons, which stay in view and clear of Sound. */
.scrolls { background: var(--night); pointer-events: auto }

.scrolls .choices {
  position: sticky;
  inset-block: 2.5rem 0;
  background: var(--night);
  box-shadow: 0 10px 6px 16px var(--night);
}

h1, h2 { font: italic 700 1.9rem / 1.05 var(--font-heading) }
h1 { font-size: 3.1rem; letter-spacing: -0.02em }

.title, .result {
  --top: 28px;
  top: var(--top);
  left: max(16px, 50% - 640px);
  width: clamp(max(250px, 15.5rem), 50% - 200px, max(350px, 21.5rem));
  max-height: calc(min(100%, 100dvh) - var(--top));
}

.kicker, dt {
  color: var(--gold);
  font-size: 0.75rem;
  font-weight: 700;
  letter-spacing: 0.12em;
  text-transform: uppercase;
}

.kicker { margin-bottom: -8px }
.teacher { position: absolute; top: 18px; right: 24px; margin: 0; pointer-events: none }
ol { padding-left: 1.3em; font-size: 0.98rem; line-height: 1.4 }
li + li { margin-top: 5px }
b, li::marker { color: var(--gold) }
.hint { color: #cfc2cf; font-size: 0.85rem }

.paused {
  top: 42%;
  left: 50%;
  width: max(330px, 20rem);
  max-width: calc(100% - 8px);
  max-height: 84%;
  translate: -50% -50%;
  align-items: center;
}

.paused h2 { text-align: center }

/* The buttons go two to a row, since a low window has no room for more rows. */
.choices { display: grid; grid-template-columns: 1fr 1fr; gap: 8px 6px; width: 100% }
.choices button { padding-inline: 0; font-size: min(0.9rem, 5.2vw) }
.choices > button { white-space: normal }
.choices .hint { grid-column: 1 / -1; margin: 0 }
.your-best { color: var(--gold) }

.award { display: flex; align-items: center; gap: 10px }
.award canvas { flex: none; width: var(--medal-size, 120px); height: var(--medal-size, 120px) }
.award p { margin: 0; line-height: 1.25 }
.total { font: 700 1.9rem var(--font-heading) }

mark {
  display: inline-block;
  padding: 1px 8px;
  border-radius: 99px;
  background: var(--green);
  color: var(--night);
  font: 700 0.8rem / 1.4 var(--font-sans);
  vertical-align: middle;
}

.medal { color: var(--gold); font: italic 700 1.15rem var(--font-heading) }

@media (prefers-reduced-motion: no-preference) {
  .award canvas { transform-origin: top; animation: swing 1200ms ease-out }
}

@keyframes swing {
  from { opacity: 0; rotate: 24deg }
  35% { opacity: 1; rotate: -12deg }
  70% { rotate: 5deg }
}

dl { display: grid; gap: 6px; width: 100% }
dl div { display: flex; align-items: baseline; justify-content: space-between }
dd { margin: 0; font: 700 1.5rem / 1.2 var(--font-heading) }

/* A larger font needs the tighter layouts sooner, so their sizes are in ems too. */
@media (max-width: 1050px), (max-width: 65.625em) {
  .panel { gap: 10px; padding: 16px 18px }
  h1 { font-size: 2.1rem }
  ol { font-size: 0.9rem }
  .award { --medal-size: 88px }
  .total { font-size: 1.5rem }
}

/* With no room beside the dancer, the panels go across the top. */
@media (max-width: 640px) {
  .title, .result { --top: 10px; left: 10px; width: calc(100% - 20px) }
  .kicker { display: none }
}

@media (max-height: 640px), (max-height: 40em) {
  .panel { gap: 8px; padding: 14px 18px }
  .title, .result { --top: 12px }
  h1, h2 { font-size: 1.6rem }
  ol { font-size: 0.85rem }
  .title .kicker { display: none }

  /* The stage is too low here for the result's numbers, so they go side by side. */
  .result { gap: 6px; min-width: 290px }
  .result h2 { font-size: 1.3rem }
  dl { display: flex; flex-wrap: wrap; justify-content: space-between }
  dl div { display: block }
  dt { font-size: 0.65rem; letter-spacing: 0.06em }
  dd { font-size: 1.1rem }
}

@media (max-height: 380px), (max-height: 23.75em) {
  .title, .result { --top: 6px; gap: 3px; padding: 8px 12px }
  h1, .result h2 { font-size: 1.15rem }
  ol, .hint { font-size: 0.78rem; line-height: 1.25 }
  li + li { margin-top: 2px }
  .award { --medal-size: 64px }
  .total { font-size: 1.25rem }
  .medal { font-size: 1rem }
  .choices { gap: 4px 6px }

  /* The buttons go lower, to stay in view beside the best dance. */
  .choices .hint { order: -1 }
  .choices button { min-height: 0; padding-block: 5px; font-size: min(0.85rem, 5.2vw) }
}
