h2 { font: 700 1.3rem/1.2 var(--font-heading) }
