.menu-bar { display: flex; flex-wrap: wrap; align-items: center; gap: 0.25rem }
.icons { display: flex; gap: 0.25rem }

.example { display: grid; padding-block: 0.25rem; line-height: 1.3 }
.example small { color: var(--muted-foreground) }

@media (max-width: 34rem) {
  .menu-bar { gap: 0 }
  .menu-bar > :global(button) { padding-inline: 0.45rem; font-size: 0.85rem }
}
