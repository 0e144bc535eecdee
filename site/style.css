@import "stet/look";

@palette { color: #3b3663; gray: warm; buttons: ink }

:root {
  --font-heading: Georgia, "Times New Roman", serif;
  --newsprint: #f6f3ec;
  --alarm: #c8102e;
}

html, body { background: var(--newsprint) }

.page {
  display: grid;
  gap: 1rem;
  max-width: 88rem;
  margin: 0 auto;
  padding: 1rem 1.25rem 3rem;
  background: none;
}

.masthead {
  display: flex;
  flex-wrap: wrap;
  align-items: center;
  justify-content: space-between;
  gap: 0.75rem 1.5rem;
}

.masthead hgroup { flex: 1 1 22rem }
.masthead h1 { font-size: 1.9rem; font-weight: 700; line-height: 1.1 }
.masthead p { margin: 0.2rem 0 0; color: var(--muted-foreground) }

.sheet {
  min-width: 0;
  padding: 0.75rem;
  border: 1px solid var(--border);
  border-radius: 0.6rem;
  background: white;
}

.workbench {
  display: grid;
  grid-template-columns: 12.5rem minmax(0, 1fr) 24rem;
  align-items: start;
  gap: 1rem;
}

@media (max-width: 72rem) {
  .workbench { grid-template-columns: minmax(0, 1fr) 23rem }
}

@media (max-width: 54rem) {
  .workbench { grid-template-columns: minmax(0, 1fr) }
}

@media (max-width: 34rem) {
  .page { padding-inline: 0.6rem }
  .masthead h1 { font-size: 1.5rem }
  .sheet { padding: 0.25rem }
}

.menu-entry { display: grid; padding-block: 0.25rem; line-height: 1.3; white-space: normal; overflow-wrap: anywhere }
.menu-entry small { color: var(--muted-foreground) }

.swatch { flex: none; width: 1rem; height: 1rem }
.swatch.framed { border: 1px solid #b9b2a2; border-radius: 2px; background: white }

.compact :is(th, td) { background: white; height: auto; padding: 0.18rem 0.4rem; font-size: 0.82rem }

/* Stet's own notice, as of a change that wasn't saved, would cover a toast in a narrow window. The
   height goes by a variable, since a selector that goes on after :root:has() slows every change. */
:root { --toast-lift: 1rem }
:root:has(#notices > *) { --toast-lift: 6rem }
.toasts { --toasts-inset: auto 1rem var(--toast-lift) auto }
