p { margin: 0; overflow-wrap: anywhere; }
strong { font: 600 1.2rem var(--font-heading); font-variant-numeric: lining-nums; }
span { margin-inline-start: 0.6rem; }
