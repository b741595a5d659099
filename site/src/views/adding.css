form { display: grid; grid-template-columns: minmax(0, 1fr); gap: 0.875rem; max-width: none }
textarea { field-sizing: fixed; width: 100%; height: 15rem; font-family: ui-monospace, monospace; white-space: pre }
textarea::placeholder { white-space: normal }
p { overflow-wrap: anywhere }
.draft:not(.lost) { color: var(--muted-foreground) }
