section { display: flex; flex-direction: column; gap: 0.45rem; margin-top: 0.4rem; padding-top: 0.8rem; border-top: 1px solid var(--border); }
h3 { margin: 0; font: 600 1.15rem var(--font-heading); }
label { display: flex; width: 100%; font-weight: 400; }
label small { margin-inline-start: auto; }
p { display: flex; align-items: baseline; justify-content: space-between; }
strong { font: 600 1.35rem var(--font-heading); font-variant-numeric: tabular-nums lining-nums; }
.choices { display: grid; grid-template-columns: 1fr 1fr; gap: 0.5rem; }
