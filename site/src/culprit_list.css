.culprits { margin-top: 0.5rem }

h3 { margin: 0; font: 700 1rem/1.3 var(--font-heading) }
p { margin: 0.15rem 0 0.2rem; font-size: 0.8rem; line-height: 1.35 }

footer {
  display: flex;
  align-items: center;
  justify-content: space-between;
  gap: 0.75rem;
  margin-top: 0.5rem;
  font-size: 0.8rem;
  line-height: 1.35;
}

footer button { flex: none }

.rank {
  display: inline-grid;
  place-content: center;
  width: 1.15rem;
  height: 1.15rem;
  border-radius: 50%;
  background: var(--alarm);
  color: white;
  font-size: 0.72rem;
  font-weight: 700;
}

.blamed { fill: none; stroke: var(--alarm); stroke-width: 2 }
.number circle { fill: var(--alarm); stroke: white }
.number text { fill: white; font: 700 12px Helvetica, Arial, sans-serif; text-anchor: middle }

/* The measures may have long names and large values, and a slope may be large too. */
.culprits :global(:is(th, td):is(:nth-child(2), :nth-child(3))),
.culprits :global(th:is(:nth-child(2), :nth-child(3)) *),
.culprits :global(td:nth-child(5)) { white-space: normal; overflow-wrap: anywhere }

.culprits :global(.compact :is(th, td)) { padding-inline: 0.25rem }

/* Even the narrowest phone has room for "−2.713". */
.culprits :global(td:nth-child(5)) { min-width: 3.3rem }

/* Where there's room, these keep a long name from squeezing the numbers beside it until they break. */
@media (min-width: 22.5rem) {
  .culprits :global(td:is(:nth-child(2), :nth-child(3))) { min-width: 4.8rem }
  .culprits :global(td:nth-child(5)) { min-width: 3.8rem }
}
