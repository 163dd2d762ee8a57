/* With a large font, the last caption would bring a scrollbar over the foot of the stage. */
.shelf { position: relative; max-width: 1320px; margin: 0 auto; overflow-x: clip }

/* stage.stet leaves this much of the window for the strip. */
.strip {
  box-sizing: border-box;
  height: 136px;
  margin: 0;
  padding: 8px 16px 0;
  display: grid;
  grid-template-columns: repeat(7, minmax(0, 1fr));
  gap: clamp(4px, 0.9vw, 12px);
  list-style: none;
}

/* A narrow frame crops the picture to the kick. */
.frame {
  display: block;
  box-sizing: border-box;
  width: 100%;
  height: 90px;
  border-radius: 8px;
  object-fit: cover;
}

.won .frame { box-shadow: 0 0 0 1.5px var(--gold) }
.waiting { color: #a59cb8 }
.waiting .frame { border: 1.5px dashed #4a4266 }
.next { color: var(--cream) }
.next .frame { border-color: var(--gold) }

/* An earlier dance's pictures make room for their mark, and only the best keep their gold. */
h2 + .strip { padding-top: 19px }
h2 + .strip .frame { height: 82px }
.last-dance .won .frame { box-shadow: 0 0 0 1.5px #4a4266 }

h2 {
  position: absolute;
  top: 0;
  left: 16px;
  margin: 0;
  color: var(--gold);
  font: 700 0.75rem / 19px var(--font-sans);
  letter-spacing: 0.12em;
}

p {
  margin: 3px 0 0;
  font: 700 0.95rem / 17px var(--font-heading);
  text-align: center;
  white-space: nowrap;
}

small { margin-left: 3px; color: #c4bbd2; font: 0.75rem / 1 var(--font-sans) }
small.on-beat { color: var(--green) }
.marks { display: block; color: var(--gold); font: 0.72rem / 14px var(--font-sans) }

@media (prefers-reduced-motion: no-preference) {
  .won { animation: arrive 450ms ease-out }
}

@keyframes arrive {
  from { opacity: 0; translate: 0 -24px }
}

@media (max-width: 1000px) {
  .strip { padding: 10px 8px 0 }
  h2 { left: 8px }
  .frame { height: 82px }
  p { font-size: 0.8rem }
  small { margin: 0 }
  small, .marks { font-size: 0.65rem }
}

@media (min-width: 641px) and (max-width: 860px) {
  .unit { display: none }
}

@media (max-width: 640px) {
  small, .figure { display: none }
  .marks { font-size: min(0.65rem, 2.9vw) }
}
