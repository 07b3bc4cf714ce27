.help { width: min(36rem, 100vw - 1.5rem); max-width: none }
header { display: flex; align-items: center; justify-content: space-between }
h2, h3 { margin: 0; font: 600 1.4rem var(--font-heading) }
h3 { font-size: 1.15rem }
ul { display: grid; gap: 0.4rem; margin-block: 0.6rem 1rem; padding-left: 1.1rem }
li { margin: 0 }
p { margin-block: 0.4rem }
