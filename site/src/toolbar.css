.toolbar { display: flex; flex-wrap: wrap; align-items: center; gap: 0.15rem; }
.recipe { display: grid; padding-block: 0.15rem; font-weight: 600; text-align: start; }
.recipe small { color: var(--muted-foreground); font-weight: 400; }

/* On a narrower screen the icons stand alone, and only screen readers get the words. */
@media (max-width: 64rem) {
  .words { position: absolute; width: 1px; height: 1px; overflow: hidden; clip-path: inset(50%); }
  button:has(.words) { padding-inline: 0.6rem; }
}
