.day-link { display: flex; flex-wrap: wrap; align-items: center; justify-content: space-between; gap: 0.5rem 1rem; color: inherit; text-decoration: none }
.day-link:hover { border-color: var(--primary-text) }
.day-link strong { display: block; font: 600 1.8rem / 1.25 var(--font-heading) }
.over { background: none; color: var(--muted-foreground) }
.badge { padding: 0.3em 0.8em; font-size: 1em }
h2 { margin-top: 1rem }
form h2 { margin: 0 }
