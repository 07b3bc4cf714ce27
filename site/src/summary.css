.summary { display: flex; flex-direction: column; justify-content: space-between; gap: 0.4rem; min-height: 11.5rem; padding-bottom: 0.4rem }
p { margin: 0; color: var(--muted-foreground); font-size: 0.85rem }

.headline { display: flex; align-items: center; gap: 0.8rem }
.summary .headline h2 { font-size: 1.35rem }
.odds { min-width: 5.4rem; color: var(--primary-text); font: 600 3.3rem/1 var(--font-heading); font-variant-numeric: lining-nums }
.odds small { color: inherit; font-size: 1.6rem }

.blossoms { display: grid; grid-template-columns: repeat(var(--across, 20), 1fr) }
.few { --across: 12 }
.crowded { --across: 32 }
.packed { --across: 50 }
.blossoms button { display: block; min-width: 0; min-height: 0; padding: 1px; border-radius: 50%; transition: scale 0.15s }
.dot { display: block; margin: 8%; aspect-ratio: 1; border-radius: 50%; background: var(--accent) }
.dot.complete { background: var(--deep-petal) }
.blossoms button:hover { scale: 1.3 }
.blossoms [aria-pressed="true"] { background: none; outline: 2px solid var(--indigo) }

/* It keeps room for its longest text and its buttons, so that pointing at a blossom doesn't move the page. */
.caption { display: grid; grid-template-columns: minmax(0, 1fr) auto auto auto; align-items: center; min-height: 2rem; outline: 0 }
.caption::before { grid-area: 1 / 1 / 2 / -1; padding-inline-end: 6rem; visibility: hidden; content: attr(data-longest) }
.caption::before, .caption p { font-size: 0.78rem; line-height: 1rem; overflow-wrap: anywhere }
.caption p { grid-area: 1 / 1 }
.caption button { grid-row: 1 }
.caption button:nth-of-type(1) { grid-column: 2 }
.caption button:nth-of-type(2) { grid-column: 3 }
.caption button:nth-of-type(3) { grid-column: 4 }
.caption b { color: var(--foreground) }

@media (max-width: 30rem) {
  .blossoms:not(.crowded) { --across: 10 }
}
