.culprits { font-size: 0.85rem; overflow-wrap: anywhere }
h4 { font-size: inherit }
ul { display: grid; gap: 0.35rem; margin: 0.35rem 0; padding: 0; list-style: none }

/* A code may run to thousands of lines, which would bury the warning and the buttons under it. */
li { max-height: 12em; margin: 0; overflow-y: auto }
li span { color: var(--muted-foreground) }
code { background: color-mix(in srgb, currentColor 11%, transparent); white-space: pre-wrap }
.blank { padding: 0 0.35rem; border: 1px dashed; border-radius: 4px; color: var(--lost-text) }
details { margin-top: 0.35rem; padding: 0; border: 0 }
summary { min-height: 0; padding: 0; color: var(--muted-foreground); font-weight: 400 }
button { font-size: inherit }
