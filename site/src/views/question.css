.question {
  display: grid;
  grid-template-columns: auto minmax(0, 1fr) auto minmax(0, 1fr) auto;
  gap: 0.5rem 0.875rem;
  align-items: center;
  max-width: none;
  padding: 0.875rem clamp(0.875rem, 2vw, 1.5rem);
  border-radius: 14px;
  background: #14443f;
}

.question span { color: #f3fbf9; font: italic 1.35rem var(--font-heading) }
.question select { width: 100%; border-color: transparent; background-color: var(--sheet); font-size: 1rem; font-weight: 600 }
.question button { background: #f3c46f; color: #2b2008; font-weight: 600 }

.answer { font-size: 1.05rem }
.route { display: flex; gap: 1rem; align-items: center; justify-content: space-between; padding: 0.875rem 1rem; border: 1px solid var(--border); border-radius: 10px }
.route h3 { color: var(--foreground); font-size: 1.05rem; overflow-wrap: anywhere }
.route div { color: var(--muted-foreground) }
.route button { flex: none }

@media (max-width: 40rem) {
  .question { grid-template-columns: auto minmax(0, 1fr) }
  .question button { grid-column: 2 }
}
