.dial { display: grid; grid-template-columns: auto minmax(0, 1fr) auto; align-items: center; gap: 0.15rem 0.4rem; }
label { grid-column: 1 / 3; white-space: nowrap; }
output { justify-self: end; font: 700 1.5rem / 1 var(--font-heading); font-variant-numeric: lining-nums; }
.dial :global(input) { width: 100%; min-width: 0; }
