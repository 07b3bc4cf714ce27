.inspector, .controls, .stepper, .key, .key li { display: flex; align-items: center }

.inspector {
  flex-wrap: wrap;
  justify-content: space-between;
  gap: 0.4rem 1.5rem;
  min-height: 3rem;
  padding: 0.4rem 1rem;
  border-top: 1px solid var(--border);
  outline: 0;
  color: var(--muted-foreground);
  font-size: 0.85rem;
}
p { margin: 0 }
.selection { color: var(--foreground) }
.selection b { margin-right: 0.3rem; font: 600 1.05rem var(--font-heading) }

.controls { flex-wrap: wrap; gap: 0.4rem 1.5rem }
.stepper { gap: 0.3rem }
.stepper .muted { min-width: 3.6rem }
output { min-width: 3.3rem; color: var(--foreground); font-weight: 600; text-align: center }

.key { flex-wrap: wrap; gap: 0.2rem 1.1rem; margin: 0; padding: 0; font-size: 0.78rem }
.key li { gap: 0.35rem; margin: 0 }
.key i { width: 1.3rem; height: 0.65rem }
.bloom { border-radius: 50%; background: var(--petal) }
.caught { border-radius: 0.2rem; background: var(--indigo) }
.key .extra { width: 0.65rem; border-radius: 0.2rem; background: var(--pollen) }
.booking { display: flex; align-items: center; gap: 0.4rem; margin-inline-end: auto; color: var(--foreground); font-size: inherit }
