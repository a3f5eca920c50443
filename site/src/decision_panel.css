.top { display: grid; grid-template-columns: 1fr auto; gap: 1rem; align-items: start }
.summary { display: grid; gap: 0.2rem }
.title { display: flex; flex-wrap: wrap; column-gap: 0.75rem; align-items: baseline }
h2 { font-size: 1.9rem }
h2 small { font-size: 0.8em; font-weight: 400; color: var(--muted-foreground) }

.times { display: grid; grid-template-columns: repeat(auto-fill, minmax(6.4rem, 1fr)); gap: 0.5rem }
.tile { justify-items: center; gap: 0; padding: 0.5rem 0; border-color: var(--glow); background: var(--glow-wash) }
.tile[aria-pressed=true] { border-color: var(--primary); background: var(--primary); color: var(--primary-foreground) }
.tile small { color: inherit; font-size: 0.75em }

.actions { display: flex; flex-wrap: wrap; gap: 0.6rem; margin-top: 0.4rem; scroll-margin-bottom: 1rem }
.actions :global(button) { flex: 1 1 auto }
.actions :global(.primary) { flex-grow: 4; font-weight: 600 }

@media (max-width: 40rem) {
  h2 { font-size: 1.6rem }
  .times { grid-template-columns: repeat(3, 1fr) }
}
