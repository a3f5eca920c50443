/* A line of text is as tall as one tin's row. */
.hearth {
  position: relative; height: 12lh; font-size: 1.05rem; line-height: 1.125rem;
  background: repeating-linear-gradient(transparent 0 calc(1lh - 1px), var(--border) 0 1lh);
}

.hearth .block.plain {
  position: absolute; display: flex; align-items: center; justify-content: center; gap: 0;
  min-width: 0; min-height: 0; padding: 0; overflow: visible; container-type: inline-size;
  border: 0; border-radius: 0.3rem; outline: 1px solid var(--card); outline-offset: -1px;
  background: var(--fill); color: var(--card); font: inherit; font-weight: 600;
  --fill: var(--crust);
}

.block.tall { flex-direction: column }
.block span { position: relative; border-radius: 0.3rem; background: var(--fill); white-space: nowrap }
.name { min-width: 0; max-width: calc(100% - 6px); padding-inline: 0.15rem; overflow: hidden; text-overflow: ellipsis }

/* A narrow block has just its number, which may be wider than it is. */
.ticket { flex: none; z-index: 1; padding-inline: 0.1rem; font-weight: 700 }
@container (max-width: 3.25rem) { .name { display: none } }
@container (max-width: 4.75rem) { .block:not(.tall) .ticket + .name { display: none } }

/* Stripes as well as a color, and they stay when another bake is picked. */
.hearth .block.at-risk { --fill: var(--at-risk) }
.block.at-risk::before { content: ""; position: absolute; inset: 1px; border-radius: inherit; background: repeating-linear-gradient(135deg, var(--veil) 0 4px, transparent 0 10px); box-shadow: inset 0 0 0 2px var(--at-risk) }
.hearth .block.faded { --fill: var(--crumb); color: var(--foreground); pointer-events: none }
.hearth .block.chosen { --fill: var(--primary); color: var(--primary-foreground); pointer-events: none }

.caption { position: absolute; right: 0; bottom: 1px; padding-left: 0.4em; color: var(--muted-foreground) }
.caption.late { right: auto; left: 0 }
.past { position: absolute; inset: 0 auto 0 0; border-right: 2px solid var(--foreground); background: var(--veil); pointer-events: none }
.past span {
  position: absolute; bottom: 0; left: 100%; translate: -50% 0; padding: 0 0.5em; border-radius: 1em;
  background: var(--foreground); color: var(--card); font-size: 1rem; font-weight: 700; white-space: nowrap;
}
