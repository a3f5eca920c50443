.replan { display: flex; align-items: center; gap: 0.6rem }
.proposal { overflow-wrap: anywhere }
h2 { outline: none }
h3 { margin: 1.5rem 0 0; font-size: 1.1em }
.item { display: flex; flex-wrap: wrap; justify-content: space-between; align-items: baseline; gap: 0.3rem 1rem; padding-top: 0.7rem; border-top: 1px solid var(--border) }
.whose strong { font: 600 1.55rem / 1.2 var(--font-heading) }
.change strong { color: var(--primary-text); font-size: 1.2em; white-space: nowrap }
.move :global(.neighbor-note) { flex-basis: 100% }
.why { color: var(--muted-foreground) }
footer { display: flex; flex-wrap: wrap; gap: 0.6rem }

@media (max-width: 40rem) { .replan, .replan button { flex: 1 1 auto } }
