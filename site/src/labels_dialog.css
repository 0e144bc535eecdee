h2 { font: 700 1.3rem/1.2 var(--font-heading) }

.pair, .measure { display: grid; align-items: start; gap: 0.6rem 0.75rem }
.pair { grid-template-columns: 1fr 1fr }
.measure { grid-template-columns: 2fr 1fr 1fr }

legend small { color: var(--muted-foreground); font-weight: 400 }
input, select { width: 100%; min-width: 0 }
