.hop { display: grid; grid-template-columns: 13rem minmax(0, 1.5fr) minmax(0, 1fr); gap: 0.875rem 2rem; align-items: start }
.settings, .notice { grid-column: 1 / -1 }
.settings { display: flex; flex-wrap: wrap; gap: 0.5rem 1.25rem; align-items: center }

.ledger { display: grid; gap: 0.25rem; margin: 0; font-variant-numeric: tabular-nums }
.ledger div { display: flex; gap: 0.5rem; justify-content: space-between }
.ledger :is(dt, dd) { margin: 0; color: inherit; font: inherit }
.ledger div:last-child { padding-top: 0.25rem; border-top: 1px solid; font-weight: 700 }

.notice { display: flex; gap: 0.625rem; align-items: center; padding: 0.625rem 0.875rem; border-radius: 8px; overflow-wrap: anywhere }
.notice > p { flex: 1 }
.rescue, .mend { background: color-mix(in srgb, var(--kept) 14%, transparent) }
:is(.rescue, .mend) button { flex: none; background: var(--sheet); box-shadow: 0 0 0 1px var(--kept) }
.double-count { align-items: baseline; background: var(--repeated-wash); color: var(--repeated-text) }
.example { margin-top: 0.15rem }
:is(.example, .mend) code { padding: 0; background: none; color: inherit }

@media (max-width: 54rem) {
  .hop { grid-template-columns: minmax(0, 1fr) }
}
