.river { display: flex; margin: 0; padding: 0.25rem 0 1.5rem; overflow-x: auto; list-style: none }
li { flex: 1 0 7.5rem; display: grid; grid-template-columns: minmax(0, 1fr); gap: 0.4rem; align-content: end; margin: 0 }
li:last-child { flex: 0 0 5.75rem }

button { display: grid; gap: 0; justify-content: start; padding-inline-end: 0.5rem; text-align: start; overflow-wrap: anywhere }
button span { color: var(--muted-foreground) }
button strong { font-size: 1.2rem; overflow-wrap: normal }
button:hover span { text-decoration: underline }

.reach { position: relative; display: flex }
.gauge { flex: none; width: 0.625rem; min-height: 1px; border-radius: 2px; background: light-dark(#14443f, #d5ece8); transition: height 0.3s }
li:last-child .gauge { width: 4.5rem; border-radius: 2px 10px 10px 2px }
svg { flex: 1; min-width: 0; height: 100% }
path { transition: d 0.3s }
p { position: absolute; inset: 100% 0 auto; display: flex; gap: 0.5rem; justify-content: center; font-size: 0.8rem; font-weight: 600; white-space: nowrap }
