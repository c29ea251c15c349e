.transport { display: flex; flex-wrap: wrap; align-items: center; gap: 0.4rem; }
.play { min-width: 6.5rem; min-height: 2.5rem; border-radius: 2rem; font-size: 1rem; }
.position { display: grid; margin: 0 0.5rem; line-height: 1.2; font-variant-numeric: tabular-nums; }
.position small { color: var(--muted-foreground); }

.tempo { display: flex; flex: 1 1 10rem; align-items: center; justify-content: end; gap: 0.5rem; }
.tempo :global(input) { flex: 1; width: 0; max-width: 16rem; }
.tempo span { min-width: 3.8rem; font-size: 0.875rem; font-variant-numeric: tabular-nums; text-align: end; }
