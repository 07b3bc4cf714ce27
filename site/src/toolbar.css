.toolbar { --gap: 0.5rem }
.tools { display: flex }
.bloom-length { display: flex; align-items: center; gap: 0.5rem; color: var(--muted-foreground); font-weight: 400; white-space: nowrap }
.bloom-length select { width: auto; color: var(--foreground) }

@media (max-width: 40rem) {
  .toolbar { justify-content: space-between; width: 100% }
  .primary { flex-basis: 100% }
}
