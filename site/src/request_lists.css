.lists { display: grid; gap: 1.75rem; outline: none }
.group { display: grid; grid-template-columns: repeat(auto-fill, minmax(min(17rem, 100%), 1fr)); gap: 0.6rem }
h2, .group > p { grid-column: 1 / -1 }
h2 small { margin-inline-start: 0.3rem; font-size: 1em; font-weight: 400; color: var(--muted-foreground) }

.tile { justify-content: stretch; justify-items: start; align-content: start; padding: 0.85rem 1.1rem; text-align: start; font-weight: 400; white-space: normal; overflow-wrap: anywhere }
.tile strong { font: 600 1.55rem / 1.2 var(--font-heading) }
.dish { display: flex; align-items: baseline; gap: 0.5rem }
.ticket { flex: none; min-width: 1.5em; padding-inline: 0.25em; border-radius: 0.3rem; background: var(--crust); color: var(--card); font-weight: 700; text-align: center }
.at-risk .ticket { background: var(--at-risk) }
.tile small { font-size: 0.9em }
.badge { order: 1; font-size: 0.85em }
.tile :global(.neighbor-note) { color: inherit }
.when { color: var(--primary-text); font-weight: 600 }
.risk { font-weight: 700 }
.at-risk .tile:not([aria-pressed=true]) { border-color: var(--at-risk) }
.closed .tile { background: none; color: var(--muted-foreground) }
