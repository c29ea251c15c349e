.knife { width: 100%; overflow: visible; pointer-events: none; will-change: rotate; }

.wake { fill: #fff; opacity: 0; transition: opacity 0.3s; }
.cutting .wake { opacity: 0.16; }

/* At rest the knife leans aside, so that it doesn't hide the downbeat. */
.tool { rotate: -4deg; transition: rotate 0.08s; }
.cutting .tool { rotate: 0deg; }

.shadow { fill: rgb(40 10 0 / 0.18); }
.blade { fill: #c9d2da; fill-opacity: 0.92; stroke: #6f7b86; stroke-width: 1; }
.bevel { fill: #f8fbfd; }
.handle { fill: #47261a; stroke: #8a5a44; }
.bolster, .rivet { fill: #dcb65c; }
