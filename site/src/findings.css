.findings { padding: 0 1rem 1rem }

.findings :global([role="tablist"]) { gap: 0; margin: 0 -1rem }
.findings :global([role="tab"]) { flex: 1; justify-content: center; height: auto; padding: 0.6rem 0.5rem }
.findings :global([role="tabpanel"]) { display: block; margin: 0; padding: 0 }

.lens { display: grid; justify-items: center; gap: 0.15rem }

.verdict {
  padding: 0.05rem 0.55rem;
  border-radius: 1rem;
  background: var(--secondary);
  color: var(--muted-foreground);
  font-size: 0.75rem;
}

.verdict.reversal { background: var(--alarm); color: white; font-weight: 600 }

#headline { margin: 0.8rem 0 0.35rem; font: 700 1.15rem/1.2 var(--font-heading) }
#caption { margin: 0 0 0.6rem; line-height: 1.45; overflow-wrap: anywhere }
