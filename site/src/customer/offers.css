section { display: flex; flex-direction: column; gap: 0.5rem; break-inside: avoid; }
h3 { margin: 0; color: var(--cheap); font: 600 1.4rem var(--font-heading); }
p { margin: 0; }
small { display: block; color: var(--muted-foreground); font-weight: 400; }
.title { font-weight: 600; }
.offer { display: flex; align-items: center; gap: 0.7rem; }
.box { flex: none; width: 1.1rem; height: 1.1rem; border: 1.5px solid; border-radius: 2px; }
.saving { color: var(--cheap); }

dl { display: grid; grid-template-columns: repeat(auto-fit, minmax(9rem, 1fr)); gap: 0.8rem; margin: 0.5rem 0 0; }
dl > div { display: grid; align-content: space-between; padding: 0.7rem 0.9rem; border: 1px solid var(--border); border-radius: var(--radius); }
dl > .better { border-color: var(--cheap); background: #eef7f0; color: var(--cheap); }
dt { color: inherit; }
dd { margin: 0; font: 600 1.5rem var(--font-heading); }
