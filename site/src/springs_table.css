.seen-count { display: inline-grid; grid-template-columns: 1.35rem auto; align-items: center; gap: 0.5rem; vertical-align: middle; white-space: nowrap }
.link { white-space: nowrap }
.springs { --background: var(--card); display: grid; grid-template-columns: minmax(0, 1fr); gap: 0.3rem }
