.toolbox { display: grid; gap: 1rem }

h2 {
  margin: 0 0 0.35rem;
  color: var(--muted-foreground);
  font: 600 0.75rem/1.4 var(--font-sans);
  letter-spacing: 0.05em;
  text-transform: uppercase;
}

.tools { display: grid; grid-template-columns: minmax(0, 1fr); gap: 2px }

.tool {
  justify-content: start;
  gap: 0.55rem;
  border-color: transparent;
  background: none;
  box-shadow: none;
  font-weight: 400;
}

.tool span { overflow: hidden; text-overflow: ellipsis; white-space: nowrap }
.tool:hover { background: rgb(255 255 255 / 60%) }
.tool[aria-pressed="true"] { box-shadow: inset 0 0 0 1.5px var(--foreground); background: white; color: inherit; font-weight: 600 }

.segmented { display: flex }
.segmented button { flex: 1; padding-inline: 0.4rem }

/* Where there's no room beside the board, the brushes go in rows above it. */
@media (max-width: 72rem) {
  .toolbox { display: flex; flex-wrap: wrap; grid-column: 1 / -1; gap: 0.5rem 1.5rem }
  section { max-width: 100% }
  .tools { display: flex; flex-wrap: wrap; gap: 3px }
  .tool { gap: 0.35rem; max-width: 100%; padding-inline: 0.5rem; background: rgb(255 255 255 / 60%) }
  .tool[aria-pressed="true"] { font-weight: 400 }
  .segmented button { padding-inline: 0.75rem }
}

@media (max-width: 34rem) {
  section { width: 100% }
  .tools { display: grid; grid-template-columns: repeat(3, minmax(0, 1fr)) }
  .tool { padding-inline: 0.3rem; font-size: 0.78rem; white-space: nowrap }
}
