.why { display: grid; grid-template-columns: minmax(0, 1fr); gap: 0.35rem; container-type: inline-size; }
.muted { font-size: 0.75rem; }
.reason { min-height: 2lh; margin: 0; font-size: 0.875rem; line-height: 1.35; }

.turns { display: grid; grid-template-columns: repeat(16, minmax(0, 1fr)); gap: 2px; }
.turn, .turn-gap { width: 100%; height: auto; aspect-ratio: 1; }
.turn { position: relative; display: block; min-height: 0; padding: 0; border-radius: 50%; background: none; }
.wheel { display: block; width: 100%; height: auto; overflow: visible; }

/* A click would be lost if it began on a mark that goes with its bar. */
.wheel > * { pointer-events: none; }

.heart { position: absolute; top: -16%; right: -10%; z-index: 1; width: 52%; pointer-events: none; }
.heart :global(svg) { display: block; width: 100%; height: auto; fill: var(--primary); stroke: var(--paper); stroke-width: 4; paint-order: stroke; }

/* There's room for the longest reason, so that choosing a wheel doesn't move it. */
@container (max-width: 31rem) {
  .reason { min-height: 3lh; }
  @media (pointer: coarse) { .turns { grid-template-columns: repeat(8, minmax(0, 1fr)); } }
}

@container (max-width: 23.5rem) {
  .turns { grid-template-columns: repeat(8, minmax(0, 1fr)); }
  h2 { min-height: 2.7rem; align-content: start; }
}

@container (max-width: 20.5rem) {
  .reason { min-height: 4lh; }
}

circle { fill: color-mix(in oklab, var(--icing) 30%, var(--paper)); }
line { stroke: var(--foreground); stroke-width: 1; opacity: 0.55; }
line.kept { stroke-width: 2.6; opacity: 1; }
text { fill: var(--foreground); font: 700 14px var(--font-sans); text-anchor: middle; dominant-baseline: central; }

.chosen circle { fill: var(--icing); stroke: var(--accent-ink); stroke-width: 4; paint-order: stroke; }
.chosen line { stroke: var(--lettering); }
.chosen text { fill: var(--lettering); }
.ruled-out .wheel { opacity: 0.38; }
.ruled-out circle { fill: none; stroke: var(--foreground); stroke-width: 0.7; stroke-dasharray: 2 2; }

@media (hover: hover) {
  .turn:hover .wheel { scale: 1.12; }
}
