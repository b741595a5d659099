.bar { display: flex; flex-wrap: wrap; gap: 0.25rem; align-items: center; margin-block: -1.1rem; padding-block: 0.6rem; background: var(--paper) }
.crumbs { flex: 1 1 20rem; display: flex; flex-wrap: wrap; gap: 0.25rem; align-items: center; color: var(--muted-foreground); font-size: 0.85rem }
.crumbs button { width: auto; padding: 0.2rem 0.7rem; border: 1px solid var(--border); border-radius: 1rem; background: var(--sheet); overflow-wrap: anywhere }
.crumbs button[aria-pressed="true"] { border-color: var(--kept); color: var(--foreground) }

@media (min-width: 54rem) {
  .bar { position: sticky; top: 0; z-index: 10 }
}
