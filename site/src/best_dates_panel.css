.best-dates { outline: 0 }
header { display: flex; flex-wrap: wrap; align-items: center; justify-content: space-between; gap: 0.5rem 1.5rem }
p { margin: 0; font-size: 0.85rem }
.finding p { margin-top: 0.6rem }
.spinner { margin-inline-end: 0.5rem; vertical-align: middle }

form, label { display: flex; align-items: center; gap: 0.5rem }
form { flex-wrap: wrap }
label { color: var(--muted-foreground); font-weight: 400; white-space: nowrap }
input { width: 4rem; color: var(--foreground); text-align: end }

.proposal { display: grid; grid-template-columns: minmax(0, 1fr) minmax(0, 1.3fr); align-items: start; gap: 0.8rem 2rem; margin-top: 0.7rem; --background: var(--card) }
.stack { --gap: 0.7rem }
dl { display: grid; grid-template-columns: auto 1fr; align-items: baseline; gap: 0.3rem 1rem; margin: 0 }
dt, dd { margin: 0; color: var(--muted-foreground); font-weight: 400 }
dd b { color: var(--foreground) }
.proposal :global(td) { white-space: normal; overflow-wrap: anywhere }

@media (max-width: 48rem) {
  .proposal { grid-template-columns: minmax(0, 1fr) }
  .proposal > .stack { order: 1 }
}
