.modal { width: 56rem; max-width: calc(100vw - 1rem); background: var(--sheet) }
header { display: flex; gap: 1rem; align-items: center; justify-content: space-between }
h2 { font-size: 1.4rem; overflow-wrap: anywhere }
