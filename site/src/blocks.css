.stay, .journey {
  top: calc((var(--lane) + 0.5) * var(--lane-height));
  height: 1.4rem;
  translate: 0 -50%;
}

.stay button, .journey {
  display: flex;
  align-items: center;
  justify-content: center;
  gap: 0;
  min-height: 0;
  padding: 0;
  border-radius: 0.4rem;
}

.stay button {
  width: 100%;
  height: 100%;
  background: color-mix(in srgb, var(--indigo) 88%, transparent);
  color: var(--on-indigo);
  font-size: 0.82rem;
  box-shadow: 0 1px 3px #0004;
}
.stay small { color: inherit; font-size: 0.68rem; opacity: 0.8 }

.journey { border: 1.5px solid var(--indigo); background: var(--card); color: var(--indigo) }
.journey :global(svg) { width: 0.8rem; height: 0.8rem }
