.rows { max-height: 32rem; --row-background: var(--sheet) }
.shading { padding: 0.2rem 0.6rem; border-radius: 6px; color: var(--repeated-text); font-size: 0.8rem }
.shading, .rows :global(td:has(.copy)) { background: var(--repeated-wash) }

/* Each column's heading has the name of its table above it. */
.rows :global([data-source]) { position: relative; min-width: 6.5rem; margin-top: 1.1rem; justify-content: flex-start }

.rows :global([data-source])::before {
  content: attr(data-source);
  position: absolute;
  inset: -1rem 0 auto;
  padding-inline: inherit;
  overflow: hidden;
  color: var(--primary-text);
  font-size: 0.7rem;
  font-weight: 400;
  text-align: inherit;
  text-overflow: ellipsis;
}

.rows :global(th button) { text-align: inherit }
