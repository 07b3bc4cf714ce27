.advice { display: flex; flex-direction: column; gap: 0.35rem; padding-bottom: 0.6rem; outline: 0; transition: opacity 0.2s }
/* Above the calendar, it keeps room for four lines of costs and journeys, so that the calendar
   doesn't jump for them. */
@media (width > 40rem) { .advice { min-height: 15.2rem } }
.stale { opacity: 0.45 }
.nothing { margin: auto 0; padding-block: 0.35rem; color: var(--muted-foreground); font-size: 0.85rem }

ol { display: grid; gap: 0.15rem; margin: 0; padding: 0; list-style: none }
li { margin: 0 }

.extra {
  display: flex;
  align-items: center;
  justify-content: space-between;
  gap: 0.6rem;
  width: 100%;
  min-height: 2rem;
  padding: 0.3rem 0.6rem;
  border-radius: 0.5rem;
  font-size: 0.85rem;
  line-height: 1.25;
  text-align: start;
}
.extra small { display: block; font-size: 0.74rem }
.cost, .moved { color: var(--foreground); font-weight: 600 }
li:first-child .extra, .extra.best { background: color-mix(in srgb, var(--pollen) 18%, transparent) }
.extra:hover, li:first-child .extra:hover { background: color-mix(in srgb, var(--pollen) 34%, transparent) }
.gain { color: var(--primary-text); font-weight: 600; white-space: nowrap }

.mark {
  top: calc((var(--lane) + 0.5) * var(--lane-height));
  z-index: 1;
  height: 1.4rem;
  min-height: 0;
  padding: 0;
  translate: 0 -50%;
  border-radius: 0.4rem;
  background: var(--pollen);
  color: #2b2005;
  font-weight: 700;
  line-height: 1;
  text-align: center;
}

.shifts { position: relative; display: grid; flex: 1; grid-auto-columns: 1fr; grid-auto-flow: column; min-height: 6.5rem; padding-top: 1rem }
/* It's centered over the first of the tallest bars. */
.peak { position: absolute; grid-column: calc(var(--bar) + 1) / span 1; top: 0; left: 50%; translate: -50%; font-size: 0.72rem; line-height: 1rem }
.shifts button { display: grid; grid-template: 1fr auto / 100%; place-items: stretch; gap: 0; height: 100%; min-width: 0; padding: 0 1px; text-align: center }
.track { position: relative; border-radius: 0.2rem; background: color-mix(in srgb, var(--petal) 14%, transparent) }
.track i { position: absolute; inset: auto 0 0; border-radius: 0.2rem; background: var(--petal); transition: height 0.25s }
.shifts button:hover i { background: var(--deep-petal) }
.now .track i { background: var(--indigo) }
.best .track i { background: var(--pollen) }
.shifts small { font-size: 0.62rem }
