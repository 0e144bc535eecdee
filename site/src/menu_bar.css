.menu-bar { display: flex; flex-wrap: wrap; align-items: center; gap: 0.25rem }
.icons { display: flex; gap: 0.25rem }

@media (max-width: 34rem) {
  .menu-bar { gap: 0 }
  .menu-bar > :global(button) { padding-inline: 0.45rem; font-size: 0.85rem }
}
