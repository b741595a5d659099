article { display: grid; grid-template-columns: minmax(0, 1fr); gap: 0.75rem; padding-top: 1.1rem; border-top: 1px solid var(--border) }
article header { display: flex; flex-wrap: wrap; gap: 0.25rem 1rem; align-items: center; justify-content: space-between }
h3 { font-size: 1.15rem; overflow-wrap: anywhere }

.ordinal {
  display: inline-grid;
  place-items: center;
  width: 1.5rem;
  height: 1.5rem;
  margin-inline-end: 0.25rem;
  border-radius: 50%;
  background: var(--primary);
  color: var(--primary-foreground);
  font: 700 0.8rem var(--font-sans);
  vertical-align: 0.1rem;
}

.legend { display: flex; gap: 1rem; margin: 0.5rem 0 0; padding: 0; color: var(--muted-foreground); font-size: 0.8rem; list-style: none }
.legend li { margin: 0 }
.legend li::before { content: ""; display: inline-block; width: 0.9rem; height: 0.55rem; margin-inline-end: 0.35rem; border-radius: 2px; background: var(--key) }
.key-kept { --key: var(--kept) }
.key-repeated { --key: var(--repeated) }
.key-lost { --key: var(--lost) }
