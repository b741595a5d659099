.catalog { display: grid; grid-template-columns: minmax(0, 1fr); gap: 0.5rem; align-content: start }
h2 { margin: 0.5rem 0.75rem 0; font-size: 1.05rem }
h2 small { display: block; font: 0.8rem var(--font-sans); color: var(--muted-foreground) }
p, label { margin-inline: 0.75rem }
ul { display: grid; gap: 2px; margin: 0; padding: 0; list-style: none }

li { display: flex; gap: 2px; align-items: center; margin: 0 }

li .plain {
  flex: 1;
  display: grid;
  gap: 0;
  justify-content: start;
  min-width: 0;
  padding: 0.35rem 0.75rem;
  border-radius: 8px;
  text-align: start;
  overflow-wrap: anywhere;
}

li strong { font-weight: 550 }
li small { color: inherit; opacity: 0.75 }
li .plain:hover { background: color-mix(in srgb, var(--kept) 14%, transparent) }
li .plain[aria-pressed="true"] { background: var(--primary); color: var(--primary-foreground) }

@media (width > 68rem) {
  .catalog { position: sticky; top: 0.5rem; align-self: start; max-height: calc(100dvh - 1rem); margin: -4px; padding: 4px; overflow-y: auto }
}

@media (max-width: 68rem) {
  ul { display: flex; overflow-x: auto; padding-bottom: 0.25rem }
  li { flex: none; max-width: 14rem }
}
