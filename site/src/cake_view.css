.cake { display: block; width: 100%; overflow: visible; user-select: none; }

.shadow { fill: rgb(50 15 5 / 0.075); }
.plate-edge { fill: light-dark(#fffefb, #e9e1d8); }
.plate-trim { fill: none; stroke: #d9b45f; stroke-width: 3; stroke-dasharray: 0 9.3; stroke-linecap: round; }
.plate-well { fill: light-dark(#f6efe6, #d9cfc3); }

.beads {
  fill: none;
  stroke: color-mix(in oklab, var(--icing), white 45%);
  stroke-width: 11;
  stroke-dasharray: 0 1;
  stroke-linecap: round;
}

.gloss { fill: none; stroke: rgb(255 255 255 / 0.13); }
.sponge { fill: var(--sponge); }
.sponge.whole, .slice path { fill: var(--icing); }
.silent { filter: saturate(0.25); }

/* A slice jumps out and pales as the knife strikes its cut, and then eases back. */
.slice, .slice path, .flash { transition: translate 0.45s, fill 0.45s, opacity 0.45s; }
.struck, .struck path { transition-duration: 0.03s; }
.slice.struck path { fill: color-mix(in oklab, var(--icing), white 38%); }
.flash { fill: #fff; opacity: 0; }
.flash.struck { opacity: 0.85; }

@media (prefers-reduced-motion: no-preference) {
  .slice.struck { translate: var(--out-x) var(--out-y); }
}

.slice text {
  fill: var(--lettering);
  font-family: var(--font-heading);
  font-style: italic;
  font-weight: 600;
  text-anchor: middle;
  dominant-baseline: central;
}

.crumb { stroke: var(--sponge); stroke-width: 6; }
.groove { stroke: #3a1a10; stroke-width: 2; }
.new .crumb { stroke: #ffb52e; stroke-width: 7; }
.lost .crumb { display: none; }
.lost .groove { stroke: var(--lettering); stroke-dasharray: 3 5; opacity: 0.45; }

/* A click is lost if what was pressed goes with its bar, so only the parts that stay take one. */
.tier :not(g, .shadow, .beads, .sponge, .target) { pointer-events: none; }

.tier { cursor: pointer; }
.chosen .beads { stroke: var(--accent-ink); }
.target { fill: transparent; }
.step:hover .target { fill: rgb(255 255 255 / 0.55); }
.cream { fill: #fffaf0; stroke: rgb(90 40 20 / 0.25); stroke-width: 0.8; }
.swirl { fill: none; stroke: #e3cfb2; stroke-width: 1; stroke-linecap: round; }
.berry { fill: #c4123a; }
.star { fill: #ffc233; stroke: #7a3f00; stroke-width: 1.2; stroke-linejoin: round; }
.shine { fill: rgb(255 255 255 / 0.75); }

.candle { pointer-events: none; }
.wax { fill: #fff; stroke: rgb(60 20 10 / 0.45); stroke-width: 0.8; }
.stripes { stroke: #e0457b; stroke-width: 2.2; }
.flame { fill: #ffb21e; stroke: #f2711c; stroke-width: 1; }
.glow { fill: rgb(255 226 130 / 0.45); }

.legend {
  display: flex;
  flex-wrap: wrap;
  justify-content: center;
  gap: 0.15rem 0.8rem;
  margin: 0;
  padding: 0.4rem 0.65rem 0.4rem 0.45rem;
  border-radius: 0.7rem;
  background: color-mix(in oklab, var(--paper) 85%, transparent);
  font-size: 0.8125rem;
  list-style: none;
}

.legend li { display: flex; align-items: center; gap: 0.3rem; margin: 0; }
.legend svg { width: 1.15rem; height: 1.15rem; }
.dashes { stroke: currentColor; stroke-width: 2; stroke-dasharray: 3 3; }

/* In a wide window the legend goes in a corner of the table. */
@media (min-width: 75rem) and (min-height: 34rem) {
  .legend { position: absolute; top: 0.9rem; left: 1.25rem; display: grid; }
}
