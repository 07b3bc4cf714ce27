.stay, .journey {
  top: calc((var(--lane) + 0.5) * var(--lane-height));
  height: 1.4rem;
  translate: 0 -50%;
}
.stay { z-index: 2 }
.whole { bottom: 0.25rem; height: 1.15rem }

button {
  display: flex;
  align-items: center;
  justify-content: center;
  gap: 0.4rem;
  overflow: hidden;
  width: 100%;
  height: 100%;
  min-height: 0;
  padding: 0;
  border-radius: 0.4rem;
  white-space: nowrap;
  cursor: grab;
  touch-action: none;
}
button:active { cursor: grabbing }
button.selected { outline: 2px solid var(--indigo); outline-offset: 2px }
button :global(svg) { flex: none; width: 0.8rem; height: 0.8rem }

.stay button {
  background: color-mix(in srgb, var(--indigo) 88%, transparent);
  color: var(--on-indigo);
  font-size: 0.82rem;
  box-shadow: 0 1px 3px #0004;
}
.missed button { border: 1.5px dashed var(--indigo); background: var(--card); color: var(--indigo); box-shadow: none }
.stay small { color: inherit; font-size: 0.68rem; opacity: 0.8 }

/* One day is too narrow for a number, which goes above it. */
.one-day button { overflow: visible }
.one-day button span { position: absolute; bottom: 100%; color: var(--indigo); font-size: 0.75rem; line-height: 1.2 }

/* The lock hangs from the bar's lower edge, since a short stay has no room for it inside. */
.lock {
  position: absolute;
  top: calc(100% - 0.25rem);
  left: 50%;
  padding: 0.15rem;
  translate: -50%;
  border: 1.5px solid var(--indigo);
  border-radius: 50%;
  background: var(--card);
  color: var(--indigo);
  pointer-events: none;
}
.lock :global(svg) { display: block; width: 0.65rem; height: 0.65rem; stroke-width: 3 }
.booked button, .booked button:active { cursor: pointer }

.journey button { border: 1.5px solid var(--indigo); background: var(--card); color: var(--indigo) }

.whole button span { position: sticky; inset-inline: calc(var(--label-width) + 0.5rem) 0.5rem }
.whole button {
  overflow: clip;
  background: color-mix(in srgb, var(--indigo) 12%, var(--card));
  color: var(--indigo);
  font-size: 0.72rem;
}

/* A handle leaves the middle of even a one-day stay free to be dragged. */
.handle {
  position: absolute;
  inset-block: -0.3rem;
  width: calc(0.25rem + min(0.65rem, 22%));
  cursor: ew-resize;
  touch-action: none;
}
.at-start { left: -0.25rem }
.at-end { right: -0.25rem }
.handle::after {
  position: absolute;
  inset-block: 0.65rem;
  width: 2px;
  border-radius: 1px;
  background: var(--on-indigo);
  opacity: 0.45;
  content: "";
}
.at-start::after { left: 0.4rem }
.at-end::after { right: 0.4rem }
.missed .handle::after { background: var(--indigo) }
.handle:hover::after { opacity: 1 }

@media (pointer: coarse) {
  .stay, .journey { height: 1.75rem }
  .handle { width: calc(0.25rem + min(1.1rem, 25%)) }
}
