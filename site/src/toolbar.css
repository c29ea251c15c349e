.toolbar { display: flex; flex-wrap: wrap; align-items: center; gap: 0.15rem; }
.recipe { display: grid; padding-block: 0.15rem; font-weight: 600; text-align: start; }
.recipe small { color: var(--muted-foreground); font-weight: 400; }
.earlier-cake, .none-kept { max-width: min(26rem, 100vw - 4rem); white-space: normal; overflow-wrap: anywhere; }
.earlier-cake b { font-weight: inherit; }
.none-kept { margin: 0.5rem; color: var(--muted-foreground); }

/* On a narrower screen the icons stand alone, and only screen readers get the words. */
@media (max-width: 70rem) {
  .words { position: absolute; width: 1px; height: 1px; overflow: hidden; clip-path: inset(50%); }
  button:has(.words) { padding-inline: 0.6rem; }
}

/* They all fit on one line of a phone. */
@media (max-width: 30rem) {
  .toolbar { gap: 0; }
  button:has(.words) { padding-inline: 0.45rem; }
}
