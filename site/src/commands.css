.help { width: min(38rem, calc(100vw - 2rem)); max-width: none; }
header { display: flex; align-items: center; justify-content: space-between; }
h2 { margin: 0; font: italic 700 1.5rem var(--font-heading); color: var(--primary-text); }
p { margin: 0.7rem 0; }
