/* A line of text is as tall as one tin's row. */
.hearth {
  position: relative; height: 12lh; font-size: 0.8rem; line-height: 0.95rem;
  background: repeating-linear-gradient(transparent 0 calc(1lh - 1px), var(--border) 0 1lh);
}

.hearth .block.plain {
  position: absolute; display: block; min-width: 0; min-height: 0; padding: 0; overflow: hidden;
  border: 0; border-radius: 0.3rem; outline: 1px solid var(--card); outline-offset: -1px;
  background: var(--crust); color: var(--card); font: inherit; font-weight: 600;
}

.block span { position: relative; display: block; padding-inline: 0.2rem; overflow: hidden; text-overflow: ellipsis; white-space: nowrap; text-align: center }
.upright span { writing-mode: vertical-rl; max-height: 100%; margin: auto }
.caption { position: absolute; right: 0; bottom: 1px; padding-left: 0.4em; color: var(--muted-foreground) }

/* Stripes as well as a color, and they stay when another bake is picked. */
.hearth .block.at-risk { background-color: var(--at-risk) }
.hearth .block.at-risk::before { content: ""; position: absolute; inset: 0; background: repeating-linear-gradient(135deg, var(--veil) 0 4px, transparent 0 10px); box-shadow: inset 0 0 0 3px var(--at-risk); border-radius: inherit }
.hearth .block.faded { background: var(--crumb); color: var(--foreground); pointer-events: none }
.hearth .block.chosen { background: var(--primary); color: var(--primary-foreground); pointer-events: none }

.past { position: absolute; inset: 0 auto 0 0; border-right: 2px solid var(--foreground); background: var(--veil); pointer-events: none }
.past span {
  position: absolute; bottom: 0; left: 100%; translate: -50% 0; padding: 0 0.5em; border-radius: 1em;
  background: var(--foreground); color: var(--card); font-size: 0.8rem; font-weight: 700; white-space: nowrap;
}

@media (max-width: 40rem) { .hearth { font-size: 0.65rem; line-height: 0.7rem } }
