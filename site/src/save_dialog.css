.save { width: min(28rem, calc(100vw - 2rem)); max-width: none; }
h2 { margin: 0; font: italic 700 1.5rem var(--font-heading); color: var(--primary-text); }
.choice span { display: grid; }
.choice small { color: var(--muted-foreground); font-weight: 400; }
form { gap: 0.9rem; }
.length { margin: 0; font-weight: 600; }
