.bar-strip { display: flex; align-items: center; gap: 0.5rem; }
.length { display: grid; gap: 0.2rem; }

.bars {
  display: grid;
  flex: 1;
  grid-template-columns: repeat(auto-fit, minmax(2.1rem, 1fr));
  justify-items: center;
  gap: 0.15rem;
  min-width: 0;
}

.bar {
  display: grid;
  justify-items: center;
  gap: 0.1rem;
  width: 100%;
  max-width: 3.9rem;
  padding: 0.25rem 0.25rem 0.1rem;
  border-radius: 0.6rem;
  color: var(--muted-foreground);
  font-size: 0.75rem;
  font-weight: 600;
}

.bar:hover { background: var(--muted); }
.bar[aria-pressed="true"] { background: var(--primary); color: var(--primary-foreground); }

/* A click would be lost if it began on a cut that goes with its round. */
svg { width: 100%; height: auto; pointer-events: none; }
circle { fill: var(--icing); }
line { stroke: var(--lettering); stroke-width: 11; }
