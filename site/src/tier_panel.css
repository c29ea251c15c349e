.panel { min-width: 0; isolation: isolate; }

.tier-tabs {
  display: flex;
  align-items: center;
  gap: 0.25rem;
  padding: 0.6rem 1.25rem 0;
  border-bottom: 1px solid var(--border);
  background: var(--paper);
}

.tier-tabs :global([role="tablist"]) { flex: 1; gap: 0; min-width: 0; border: 0; box-shadow: none; }
.tier-tabs :global([role="tab"]) { flex: 1; max-width: 8rem; height: auto; min-width: 0; padding: 0.25rem 0.15rem 0.5rem; }

.tab-label { display: grid; justify-items: center; gap: 0.2rem; min-width: 0; font-size: 0.8125rem; }
.sound { max-width: 100%; overflow: hidden; text-overflow: ellipsis; }
.silent .sound { text-decoration: line-through; }
.silent .share { filter: saturate(0.25); }

.share {
  min-width: 3.1rem;
  padding: 0.15rem 0.4rem;
  border-radius: 1rem;
  background: var(--icing);
  color: var(--lettering);
  font-weight: 700;
  font-variant-numeric: tabular-nums;
}

.tier-body { display: grid; grid-template-columns: minmax(0, 1fr); gap: 0.9rem; margin: 0; padding: 1rem 1.25rem 1.5rem; }
.numbers { display: grid; grid-template-columns: repeat(auto-fit, minmax(9.5rem, 1fr)); gap: 0.6rem 1.5rem; }
.numbers .alert { grid-column: 1 / -1; margin: 0; }
.choices { display: grid; grid-template-columns: minmax(0, 1fr) minmax(0, 1fr) auto auto; align-items: end; gap: 0.5rem; }

@media (min-width: 60rem) and (min-height: 34rem) {
  .panel { position: relative; overflow-y: auto; scrollbar-gutter: stable; scroll-padding-top: 5rem; }
  .tier-tabs { position: sticky; top: 0; z-index: 5; }
}
