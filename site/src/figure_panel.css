#publish { width: 100%; max-width: 68rem; margin: 1rem auto 0 }

header {
  display: flex;
  flex-wrap: wrap;
  align-items: center;
  justify-content: space-between;
  gap: 0.75rem;
  margin-bottom: 0.75rem;
}

h2 { margin: 0; font: 700 1.4rem/1.2 var(--font-heading) }
p { margin: 0.2rem 0 0; color: var(--muted-foreground) }

.choices { margin-bottom: 0.75rem }

#figure { display: block; width: 100% }
#figure.stacked { max-width: 30rem; margin-inline: auto }

/* On a phone the figure gets the whole width, as it would in an article. */
@media (max-width: 34rem) {
  .sheet { margin-inline: -0.6rem; padding: 0; border-inline: 0; border-radius: 0 }
}
