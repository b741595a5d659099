.wing { grid-area: right; display: flex; --inward: -2rem }
.wing.left { grid-area: left; flex-direction: row-reverse; --inward: 2rem }

.ribbons { position: relative; flex: 1 0 3rem }
.ribbons svg { position: absolute; inset: 0; width: 100%; height: 100% }
.left .ribbons svg { scale: -1 1 }
.walked path { fill: var(--border) }

ul { flex: 0 1 17.5rem; display: grid; grid-auto-rows: 1fr; grid-template-columns: minmax(0, 1fr); min-width: 0; margin: 0; padding: 0; list-style: none }
li { display: grid; grid-template-columns: minmax(0, 1fr); align-items: center; margin: 0; padding-block: 0.5rem }

.choice {
  display: grid;
  grid-template: auto auto 1fr 1fr / minmax(0, 1fr) auto 3.25rem;
  gap: 0.15rem 0.5rem;
  align-items: center;
  padding: 0.65rem 0.75rem;
  border: 1px solid var(--border);
  border-radius: 10px;
  background: var(--sheet);
  box-shadow: 0 2px 8px -3px rgb(0 0 0 / 18%);
}

h3 { font-size: 1rem; overflow-wrap: anywhere }
p { grid-column: 1 / 3; font-size: 0.8rem }
.outcome { grid-column: 2 / 4; justify-self: end; font-size: 0.85rem }
.via { grid-column: 1 / -1; color: var(--muted-foreground); font: 0.75rem ui-monospace, monospace; overflow-wrap: anywhere }
.costs { color: var(--muted-foreground); text-wrap: wrap }
.caution { display: flex; gap: 0.25rem; align-items: center; font-size: 0.75rem; white-space: nowrap }
footer { grid-area: 3 / 3 / 5; display: grid; gap: 0.15rem; place-self: end }
footer .link { font-size: 0.8rem }

.way-back {
  display: grid;
  gap: 0.1rem;
  justify-content: start;
  padding: 0.75rem;
  border: 1px dashed var(--input);
  border-radius: 10px;
  background: var(--paper);
  text-align: start;
  overflow-wrap: anywhere;
}

.way-back:hover { border-style: solid }
.way-back small { color: var(--muted-foreground) }

@media (prefers-reduced-motion: no-preference) and (min-width: 54rem) {
  .wing { animation: unfold 0.35s ease-out }
}

@keyframes unfold {
  from { opacity: 0; translate: var(--inward) 0 }
}

@media (max-width: 54rem) {
  .ribbons { display: none }
  ul { flex: 1; grid-auto-rows: auto }
}
