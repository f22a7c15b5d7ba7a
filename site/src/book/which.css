p { display: flex; flex-wrap: wrap; align-items: center; gap: 0.2rem 0.6rem; margin: 0; overflow-wrap: anywhere; }
strong { font: 600 1.2rem var(--font-heading); font-variant-numeric: lining-nums; }
.waiting { background: light-dark(#dceaf8, #1d3550); color: light-dark(#173a5e, #b9d6f2); }
