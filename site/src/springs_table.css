.seen-count { display: inline-grid; grid-template-columns: 1.35rem auto; align-items: center; gap: 0.5rem; vertical-align: middle; white-space: nowrap }
.link { width: max-content; max-width: 12rem; height: auto; text-align: start; white-space: normal; overflow-wrap: anywhere }
.springs { --background: var(--card); display: grid; grid-template-columns: minmax(0, 1fr); gap: 0.3rem }

/* The table keeps each cell to a line, but this one may list every city. */
.misses { display: block; white-space: normal; overflow-wrap: anywhere }
.springs :global(td:last-child) { width: 100%; max-width: none }

/* A phone has no room for a fourth column, so it goes under the other three. */
@media (max-width: 40rem) {
  .springs :global(:is(table, thead, tbody)) { display: block }
  .springs :global(tr) { display: grid; grid-template-columns: minmax(0, 1fr) 6.6rem 6.8rem; border-bottom: 1px solid var(--border) }
  .springs :global(tr > *) { width: auto; min-width: 0; height: auto; padding: 0.3rem 0.25rem; border: 0; box-shadow: none }
  .springs :global(tr > :last-child) { grid-column: 1 / -1; padding-top: 0 }
  .link { max-width: 100% }
}
