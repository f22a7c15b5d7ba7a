.total {
  position: sticky;
  top: 0.5rem;
  z-index: 5;
  display: flex;
  flex-wrap: wrap;
  align-items: center;
  justify-content: space-between;
  gap: 0.5rem;
  padding: 0.85rem 1.1rem;
  border-radius: var(--radius);
  background: var(--espresso);
  color: var(--crema);
  font-variant-numeric: tabular-nums lining-nums;
}

.total p { display: grid; margin: 0; }
.total strong { font: 600 clamp(1.7rem, 3vw, 2.4rem) / 1.1 var(--font-heading); color: #fff; }
.total dl { display: grid; grid-template-columns: auto auto; gap: 0 0.9rem; margin: 0; }
.total :is(small, dt, dd) { margin: 0; font-size: 0.82rem; color: inherit; }
.total dd { text-align: end; color: #fff; }

ul { margin: 0; padding: 0; }
li { display: grid; grid-template-columns: auto 1fr auto; align-items: center; column-gap: 0.6rem; }
li::before { content: ""; width: 0.7rem; height: 0.7rem; border-radius: 3px; background: var(--worn); }
li label { grid-column: 2 / -1; font-weight: 400; color: var(--muted-foreground); }
.title { font-weight: 600; }
