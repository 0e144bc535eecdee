/* The height leaves room for a full cell, so that the page doesn't jump as the pointer moves. */
#readout {
  min-height: 4.6rem;
  padding: 0.6rem 0.5rem 0;
  border-top: 1px solid var(--border);
  overflow-wrap: anywhere;
}

p { margin: 0 0 0.15rem }

ul {
  display: flex;
  flex-wrap: wrap;
  gap: 0 1rem;
  margin: 0;
  padding: 0;
  color: var(--muted-foreground);
  list-style: none;
}

li { display: flex; align-items: center; gap: 0.3rem; margin: 0 }
