li {
  display: flex;
  align-items: center;
  justify-content: space-between;
  gap: 0.4rem;
  height: var(--lane-height);
  margin: 0;
  padding-inline: 1rem 0.6rem;
  color: var(--muted-foreground);
}
.on-route { color: var(--foreground) }
.name { overflow: hidden; font: 1.05rem var(--font-heading); text-overflow: ellipsis; white-space: nowrap }
.chance { color: var(--primary-text); font-size: 0.8rem; font-weight: 600 }
.missed { margin-inline: -0.2rem -0.25rem; color: var(--muted-foreground); font-size: 0.75rem }
button.name { display: block; flex: 0 1 auto; min-width: 0; width: auto; padding: 0.5rem 0 }
li .icon { flex: none; border-radius: 50% }

.lane { position: relative; height: var(--lane-height); cursor: copy }
.lane.over-stay { cursor: pointer }
.lane:hover { background: color-mix(in srgb, var(--indigo) 3%, transparent) }

.bloom { inset-block: 0.45rem; border-radius: 0.7rem; background: var(--deep-petal); opacity: 0.75 }

@media (prefers-reduced-motion: no-preference) {
  .bloom { transition: left 0.2s, width 0.2s }
}

.new-stay, .picker {
  top: 50%;
  height: 1.4rem;
  translate: 0 -50%;
  border-radius: 0.4rem;
  pointer-events: none;
}
.picker { z-index: 3; min-height: 0; padding: 0 }
.new-stay {
  z-index: 1;
  display: grid;
  place-items: center;
  border: 1.5px dashed var(--indigo);
  color: var(--indigo);
}
.new-stay small {
  position: absolute;
  bottom: calc(100% + 2px);
  padding-inline: 0.3rem;
  border-radius: 0.3rem;
  background: var(--card);
  color: inherit;
  font-size: 0.68rem;
  line-height: 0.9rem;
  white-space: nowrap;
}

@media (max-width: 40rem) {
  li { padding-inline: 0.5rem 0.3rem }
  .name { font-size: 0.9rem }
}
