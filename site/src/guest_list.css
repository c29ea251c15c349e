.guest-list { display: grid; grid-template-columns: minmax(0, 1fr); gap: 0.5rem; outline: none; }

.guest-list :global(:is(th, td)) { height: auto; padding: 0.1rem 0; border: 0; background: var(--paper); }
.guest-list :global(th:not(:first-child)) { width: auto; text-align: center; }
.guest-list :global(th:first-child) { width: 5.5rem; padding-left: 0.45rem; }
.guest-list :global(th:last-child) { width: 1.9rem; }

/* The bars share what room there is, and only scroll sideways once they're too narrow to tick. */
.guest-list :global(table) { width: 100%; min-width: calc(7.4rem + var(--bars) * 1.4rem); table-layout: fixed; }
.guest-list :global(td) { overflow: visible; }

.name {
  width: 5.3rem;
  height: 1.7rem;
  min-height: 0;
  padding: 0 0.4rem;
  border-color: transparent;
  background: none;
  box-shadow: none;
}

.name:hover { border-color: var(--input); }

/* A guest's ticked bars join up into a ribbon of icing. */
.attendance {
  display: block;
  width: 100%;
  height: 1.4rem;
  margin: 0;
  border: 1px solid var(--paper);
  border-radius: 0.35rem;
  appearance: none;
  background: color-mix(in oklab, var(--foreground) 5%, var(--paper));
  cursor: pointer;
}

.attendance::before, .attendance::after { display: none; }
.attendance.now { background: color-mix(in oklab, var(--foreground) 14%, var(--paper)); }
.attendance:checked { background: radial-gradient(circle, var(--lettering) 2px, transparent 2.6px) var(--icing); }
.attendance.now:checked { background: radial-gradient(circle, var(--paper) 3px, transparent 3.6px) light-dark(var(--accent-ink), #fff3e6); }
.attendance:hover { border-color: var(--accent-ink); }

/* A high-contrast theme takes away any background that isn't one of its own colors. */
@media (forced-colors: active) {
  .attendance:checked { border-color: Canvas; background: CanvasText; }
  .attendance.now:checked { background: Highlight; }
}

.invitation { display: grid; grid-template-columns: minmax(0, 1fr) auto; gap: 0.4rem 0.5rem; max-width: none; }
.invitation small { grid-column: 1 / -1; }
