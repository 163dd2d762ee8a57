.scoreboard, .showing, .coach {
  position: absolute;
  margin: 0;
  pointer-events: none;
}

/* art/camera.stet keeps the dance out of the corners that this takes up. */
.scoreboard {
  inset: 16px 24px auto;
  display: flex;
  justify-content: space-between;
  text-shadow: 0 1px 8px rgb(27 23 48 / 0.6);
}

.streak, .score { text-align: right }

/* The score shares the streak's corner, above the momentum. */
.score { position: absolute; right: 76px }

/* This wraps, to keep to the scoreboard's left corner. */
.showing { inset: 16px auto auto 24px; text-shadow: 0 1px 8px rgb(27 23 48 / 0.6) }
.showing p { margin: 2px 0 0; color: var(--gold); font-weight: 700 }

.showing h1 {
  width: 6.6em;
  margin: 0;
  font: italic 700 clamp(1.25rem, 2.6vw, 2.2rem) / 1.1 var(--font-heading);
}

dt {
  color: var(--gold);
  font-size: 0.8rem;
  font-weight: 700;
  letter-spacing: 0.12em;
  text-transform: uppercase;
}

dd {
  margin: 0;
  font: 700 clamp(1.7rem, 4vw, 2.9rem) / 1.1 var(--font-heading);
  font-variant-numeric: lining-nums tabular-nums;
}

dd.note { font: 0.9rem / 1.5 var(--font-sans) }

.coach {
  inset: auto 8px 0;
  height: 56px;
  display: grid;
  grid-template-rows: 28px 20px;
  text-align: center;
  white-space: nowrap;
}

.coach strong { font: italic 700 1.35rem / 28px var(--font-heading) }
.coach span { font-size: 0.88rem; color: #e3cfbf }
.coach.good strong { color: var(--green) }
.coach.bad strong { color: #ff9d8a }
