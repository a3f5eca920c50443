/* Time always runs from left to right. Labels are HTML, so that they keep their size on a phone. */
.chart { position: relative; margin: 0 1.3em 1.4em; direction: ltr }
.plot { position: relative; height: var(--plot-height, 11rem); border-bottom: 1px solid var(--border) }
svg { position: absolute; inset: 0; width: 100%; height: 100%; overflow: visible }
polyline { fill: none; stroke: var(--primary-text); stroke-width: 3; stroke-linecap: round; vector-effect: non-scaling-stroke }
.original { stroke: var(--muted-foreground); stroke-width: 2; stroke-dasharray: 2 6; opacity: 0.6 }
.reading { position: absolute; z-index: 1; width: 1rem; height: 1rem; translate: -50% -50%; rotate: 45deg; border: 3px solid var(--foreground); background: var(--card) }

.embers { fill: url(#embers); opacity: 0.5; transition: opacity 0.3s }
.picked .embers { opacity: 0.12 }
.glow { fill: var(--glow) }
.lit { position: absolute; inset-block: 0; background: var(--glow-wash); border-radius: 0.4rem 0.4rem 0 0; pointer-events: none }
.band { position: absolute; inset-inline: 0; border-block: 1px dashed var(--muted-foreground); opacity: 0.55 }

.degrees { position: absolute; z-index: 1; translate: -50% -100%; padding: 0 0 0.45em 0.7em; font-weight: 600; white-space: nowrap; -webkit-text-stroke: 4px var(--card); paint-order: stroke }
.degrees::after {
  content: ""; position: absolute; left: 50%; top: 100%; translate: -50% -50%;
  width: 9px; height: 9px; border-radius: 50%; background: var(--primary-text);
}

.hours span { position: absolute; top: 100%; translate: -50% 0.45em; white-space: nowrap; font-size: 0.82em; color: var(--muted-foreground) }

.compact .odd { display: none }
@media (max-width: 60rem) { .odd { display: none } }
@media (max-width: 34rem) { .hours span { font-size: 0.7rem } }
