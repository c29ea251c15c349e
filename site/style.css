@import "stet/look";

@palette { color: #c2305c; gray: warm }

:root {
  --font-heading: "Iowan Old Style", "Palatino Linotype", Palatino, Georgia, "Liberation Serif", serif;
  --radius: 0.7rem;
  --paper: light-dark(#fffaf3, #1f1715);
  --cloth: light-dark(#f3f8f4, #172123);
  --check: light-dark(rgb(84 168 170 / 0.14), rgb(84 168 170 / 0.06));
  --gingham:
    repeating-linear-gradient(0deg, var(--check) 0 28px, transparent 28px 56px),
    repeating-linear-gradient(90deg, var(--check) 0 28px, transparent 28px 56px),
    var(--cloth);
}

body { background: var(--paper); }

/* Whatever belongs to a tier has its flavor as a class. */
.chocolate { --icing: #6b3d2a; --sponge: #b98562; --lettering: #fff1dd; --accent-ink: light-dark(#6b3d2a, #cf9a78); }
.strawberry { --icing: #f7a3b7; --sponge: #ffe6c4; --lettering: #6d1230; --accent-ink: light-dark(#d1406c, #f7a3b7); }
.lemon { --icing: #fbdf72; --sponge: #fff6d6; --lettering: #5c4500; --accent-ink: light-dark(#b08500, #fbdf72); }
.pistachio { --icing: #b3d698; --sponge: #fbf1cf; --lettering: #274a17; --accent-ink: light-dark(#55893a, #b3d698); }
.blueberry { --icing: #a9a3e6; --sponge: #f6ebdc; --lettering: #241d66; --accent-ink: light-dark(#6558c4, #a9a3e6); }

.masthead {
  display: flex;
  flex-wrap: wrap;
  align-items: center;
  justify-content: space-between;
  gap: 0.5rem 1rem;
  padding: 0.6rem 1.5rem;
  border-bottom: 1px solid var(--border);
}

.masthead h1 { margin: 0; font-size: 1.6rem; font-style: italic; line-height: 1.15; color: var(--primary-text); }
.masthead hgroup p { margin: 0; font-size: 0.875rem; }
.tools { display: flex; align-items: center; gap: 0.15rem; }

.stage {
  position: relative;
  display: flex;
  flex-direction: column;
  gap: 0.6rem;
  min-width: 0;
  padding: 0.5rem 1.25rem 1rem;
  overflow: clip;
  background: var(--gingham);
}

.stand { position: relative; display: grid; place-items: center; }
.stand > svg { grid-area: 1 / 1; max-width: 90dvh; }

.deck {
  display: grid;
  gap: 0.5rem;
  padding: 0.6rem 0.75rem;
  border-radius: 1rem;
  background: var(--paper);
  box-shadow: 0 2px 10px rgb(50 15 5 / 0.14);
}

.panel h2 { display: flex; flex-wrap: wrap; align-items: baseline; gap: 0 0.6rem; margin: 0; font: italic 700 1.25rem var(--font-heading); }
.panel h2 small { font: 0.8125rem var(--font-sans); letter-spacing: 0; color: var(--muted-foreground); }

/* A wheel's tooltip lies over the next row of wheels. */
.app:has(.turns:hover) .tip { pointer-events: none; }

/* A wide window has the cake on the left, and the controls scroll by themselves on the right. */
@media (min-width: 60rem) and (min-height: 34rem) {
  .app { display: grid; grid-template-rows: auto minmax(0, 1fr); height: 100dvh; }
  .app > main { display: grid; grid-template-columns: minmax(0, 1fr) clamp(28rem, 41vw, 40rem); }
  .stand { flex: 1; min-height: 0; container-type: size; }
  .stand > svg { width: 100cqmin; }
}

/* On a tall, narrow screen the cake stays at the top while the controls scroll under it. */
@media (max-width: 59.99rem) and (min-height: 40rem) {
  html { scroll-padding-top: 48dvh; }
  .stage { display: contents; }
  .stand { position: sticky; top: 0; z-index: 1; overflow: clip; border-bottom: 1px solid var(--border); background: var(--gingham); }
  .stand > svg { max-width: 46dvh; }
  .deck { border-bottom: 1px solid var(--border); border-radius: 0; box-shadow: none; }
}

@media (max-width: 30rem) {
  .masthead { padding-inline: 0.9rem; }
  .masthead hgroup p { font-size: 0.8125rem; }
}
