.pairing, form { display: flex; flex-flow: row wrap; gap: 0.5rem 0.75rem; align-items: center; min-width: 0; max-width: 100% }
select { width: auto; max-width: 100%; font-family: ui-monospace, monospace; font-size: 0.8rem }
.further { display: flex; gap: 0.35rem; align-items: center }
.further button { flex: none }
form button { align-self: center }
