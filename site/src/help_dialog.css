.help { width: min(52rem, 100vw - 2rem); max-width: none }

.halves { display: flex; flex-wrap: wrap; gap: 1rem 2.5rem }
article { flex: 3 1 20rem }
section { flex: 2 1 15rem; font-size: 0.85rem }
section :global(dl) { row-gap: 0.2rem }

h2 { margin: 0 0 0.6rem; outline: none; font: 700 1.3rem/1.2 var(--font-heading) }
article p { margin: 0 0 1rem; color: var(--foreground); font-size: 1.05rem; line-height: 1.55 }
footer { display: flex; justify-content: end }
