.toolbox { display: grid; gap: 1rem }

h2 {
  margin: 0 0 0.35rem;
  color: var(--muted-foreground);
  font: 600 0.75rem/1.4 var(--font-sans);
  letter-spacing: 0.05em;
  text-transform: uppercase;
}

.tools { display: grid; grid-template-columns: minmax(0, 1fr); gap: 2px }

.tool {
  width: 100%;
  justify-content: start;
  gap: 0.55rem;
  border-color: transparent;
  background: none;
  box-shadow: none;
  font-weight: 400;
}

.tool span { overflow: hidden; text-overflow: ellipsis; white-space: nowrap }
.tool:hover { background: rgb(255 255 255 / 60%) }
.tool[aria-pressed="true"] { box-shadow: inset 0 0 0 1.5px var(--foreground); background: white; color: inherit; font-weight: 600 }

.segmented { display: flex }
.segmented button { flex: 1; padding-inline: 0.4rem }
