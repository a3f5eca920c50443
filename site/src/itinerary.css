.steps { display: grid; margin: 0; padding: 0; list-style: none }
li { position: relative; display: flex; gap: 0.9rem; margin: 0; padding-bottom: 1rem }
li:last-child { padding-bottom: 0 }
li:not(:last-child)::before { content: ""; position: absolute; inset: 2.5rem auto 0 1.2rem; width: 2px; background: var(--border) }

.dot { display: grid; place-items: center; flex: none; width: 2.5rem; height: 2.5rem; border-radius: 50%; background: var(--glow-wash); color: var(--primary-text) }
[aria-current] .dot { background: var(--primary); color: var(--primary-foreground) }
.done .dot { background: var(--muted) }
.done, .done .dot, .task { color: var(--muted-foreground) }
strong { display: block; font: 600 1.7rem / 1.2 var(--font-heading) }

.countdown { align-self: start; justify-self: start; padding: 0.6rem 0.9rem; border-radius: var(--radius); background: var(--glow-wash); font-weight: 600 }

@media (min-width: 48rem) {
  .steps { grid-auto-flow: column; grid-auto-columns: 1fr }
  li { flex-direction: column; gap: 0.6rem; padding: 0 }
  li:not(:last-child)::before { inset: 1.2rem 0.5rem auto 3rem; width: auto; height: 2px }
}
