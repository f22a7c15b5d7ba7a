ul { margin: 0; padding: 0; font-variant-numeric: tabular-nums; }
li { display: flex; align-items: center; gap: 0.9rem; margin: 0; padding: 0.5rem 0; }
li + li { border-top: 1px solid var(--border); }
li > div { flex: 1; display: grid; grid-template-columns: 1fr 6rem; align-items: center; }

.now, .later { text-align: end; }
.now { color: light-dark(var(--cheap), #6fd39b); font-size: 1rem; }
.later { color: var(--muted-foreground); }

/* The whole bar is the price later, and the green part is the price now. */
.bar { height: 6px; overflow: hidden; border-radius: 3px; background: var(--border); }
.bar span { display: block; height: 100%; background: light-dark(#3b9a66, #4bb37c); transition: width 0.3s; }
