.page {
  display: grid;
  grid-template-columns: 15rem minmax(0, 1fr);
  gap: 1.25rem;
  max-width: 90rem;
  margin-inline: auto;
  padding: 1.25rem clamp(0.625rem, 2vw, 1.5rem) 4rem;
}

.masthead { grid-column: 1 / -1; display: flex; flex-wrap: wrap; gap: 0.75rem; align-items: center }
.masthead hgroup { flex: 1 1 16rem }
h1 { font-size: clamp(1.4rem, 3vw, 1.9rem) }
main { display: grid; grid-template-columns: minmax(0, 1fr); gap: 1.25rem; align-content: start }

@media (max-width: 68rem) {
  .page { grid-template-columns: minmax(0, 1fr) }
}
