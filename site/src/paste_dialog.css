.paste { width: min(44rem, 100vw - 1.5rem); max-width: none }
form { display: grid; grid-template-columns: minmax(0, 1fr); gap: 0.7rem }
h2, p, ul { margin: 0 }
h2 { font: 600 1.4rem var(--font-heading) }

textarea {
  display: block;
  width: 100%;
  height: 13rem;
  field-sizing: fixed;
  font: 0.82rem/1.5 ui-monospace, "DejaVu Sans Mono", monospace;
  tab-size: 14;
}

.sources { --gap: 0.4rem }
.verdict { display: grid; align-content: start; gap: 0.3rem; min-height: 4.2rem; font-size: 0.88rem; overflow-wrap: anywhere }
.verdict ul { padding-left: 1.1rem }
