.calendar {
  overflow: auto;
  max-height: 88vh;
  isolation: isolate;
  outline: 0;
  scroll-padding: 4rem 1rem 0 10rem;
}

.sheet {
  --lane-height: 3.5rem;
  --least-day-width: 1rem;
  --label-width: 9rem;
  display: grid;
  grid-template-columns: var(--label-width) 1fr;
  min-width: calc(var(--label-width) + var(--day-count) * var(--least-day-width));
  user-select: none;
}

.sheet.many-lanes { --lane-height: 3rem }

.corner, .ruler, .cities { position: sticky; background: var(--card) }
.corner { z-index: 6; top: 0; left: 0; border-right: 1px solid var(--border) }
.ruler { z-index: 5; top: 0; height: 4.4rem }
.corner { display: flex; align-items: end; padding: 0.25rem 1rem; color: var(--muted-foreground); font-size: 0.78rem }
.corner, .ruler { border-bottom: 1px solid var(--border) }

.month {
  top: 0;
  height: 1.6rem;
  overflow: clip;
  border-left: 1px solid var(--border);
  font: 600 0.95rem/1.8rem var(--font-heading);
}
.month:first-child { border-left: 0 }
.month span { position: sticky; left: var(--label-width); padding-inline: 0.4rem }

.date {
  top: 1.6rem;
  color: var(--muted-foreground);
  font-size: 0.66rem;
  line-height: 1.2rem;
  text-align: center;
}

.date.selected { background: var(--indigo); color: var(--on-indigo) }

.cities { z-index: 4; left: 0; margin: 0; padding: 0; border-right: 1px solid var(--border) }

.field { position: relative; overflow: clip; height: calc(var(--lane-count) * var(--lane-height)) }
.field > svg { position: absolute; width: 100%; height: 100%; pointer-events: none }
.field > svg path { vector-effect: non-scaling-stroke }
.rule { stroke: var(--border); stroke-opacity: 0.4 }
.rule.new-month { stroke-opacity: 1 }
.cloud { fill: var(--petal); fill-opacity: 0.85; transition: fill-opacity 0.2s }
.cloud.faint { fill-opacity: 0.25 }
.route { fill: none; stroke: var(--indigo); stroke-width: 1.5; stroke-dasharray: 1 4; stroke-linecap: round }

@media (max-width: 40rem) {
  .sheet { --label-width: 7.9rem }
}

@media (pointer: coarse) {
  .sheet { --least-day-width: 1.6rem }
}
