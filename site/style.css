@import "stet/look";

@palette { color: #c2366b }

:root {
  --font-heading: "Hiragino Mincho ProN", "Iowan Old Style", "Palatino Linotype", Georgia, "Liberation Serif", serif;
  --paper: light-dark(#fbf6f1, #130f12);
  --petal: light-dark(#f6b3c8, #a04a6d);
  --deep-petal: light-dark(#e2608f, #f48fb4);
  --pollen: light-dark(#e0a020, #f5cb5c);
  --indigo: light-dark(#27355f, #c3cffa);
  --on-indigo: light-dark(#fff, #161b33);
}

body {
  min-height: 100vh;
  background: radial-gradient(60rem 22rem at 85% -6rem, light-dark(#fbdde6, #3a1c2b), transparent) no-repeat, var(--paper);
}

main {
  display: grid;
  grid-template-columns: minmax(0, 1fr);
  gap: 0.9rem;
  max-width: 92rem;
  margin-inline: auto;
  padding: 1rem clamp(0.6rem, 2vw, 2rem) 3rem;
}

.masthead { display: flex; flex-wrap: wrap; align-items: center; justify-content: space-between; gap: 0.6rem 1.5rem }
.masthead h1 { font-size: clamp(1.4rem, 5vw, 1.9rem); font-weight: 600; letter-spacing: 0 }
.masthead p { margin: 0 }

.panel {
  min-width: 0;
  padding: 0.85rem 1rem;
  border: 1px solid var(--border);
  border-radius: 0.9rem;
  background: var(--card);
}
.panel h2 { margin: 0; font: 600 1.15rem/1.3 var(--font-heading); letter-spacing: 0 }
.cards { display: grid; grid-template-columns: 1.6fr 1.15fr 1fr; gap: 0.9rem }
.details { display: grid; grid-template-columns: 1fr 2fr; align-items: start; gap: 0.9rem }
.details .panel > header { display: flex; align-items: start; justify-content: space-between; gap: 1rem; margin-bottom: 0.7rem }
.details hgroup p { margin: 0; font-size: 0.85rem }

@media (max-width: 68rem) {
  .details { grid-template-columns: minmax(0, 1fr) }
  .cards { grid-template-columns: 1fr 1fr }
  .cards > :first-child { grid-column: 1 / -1 }
}

/* On a phone, the calendar comes straight after the score, and the advice follows. */
@media (max-width: 40rem) {
  .cards { display: contents }
  .cards > :not(:first-child), .details { order: 1 }
}

.planner { overflow: clip; padding: 0 }

/* Whatever is placed on the calendar gives its first day, and its length if that's over a day. */
.placed {
  position: absolute;
  left: calc((var(--first) - var(--first-day)) / var(--day-count) * 100%);
  width: calc(var(--length, 1) / var(--day-count) * 100%);
}
