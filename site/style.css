@import "stet/look";

@palette { color: #a8391f; gray: warm }

:root {
  --font-heading: "Iowan Old Style", "Palatino Linotype", Palatino, Cambria, "Liberation Serif", serif;
  --radius: 8px;
  --espresso: #33231b;
  --crema: #ecd9bd;
  --paper: #fcf8f0;

  /* What the colors mean, on the drawing and beside it. */
  --worn: #e8503a;
  --comes-off: #8fbbe6;
  --stays: #fbf5e9;
  --seal: #d98a00;
  --cheap: #1d7444;
}

@media screen {
  html, body { background: light-dark(#efe7d9, #17120f); }
  .masthead, main { max-width: 110rem; margin-inline: auto; padding-inline: clamp(0.6rem, 2vw, 1.5rem); }
  main { padding-bottom: 1rem; }
}

.masthead { display: flex; flex-wrap: wrap; align-items: center; gap: 0.5rem 2rem; padding-block: 0.9rem; }
.masthead h1 { display: flex; align-items: center; gap: 0.5rem; margin: 0; font-size: clamp(1.15rem, 4vw, 1.6rem); }
.masthead h1 svg { color: var(--primary-text); }
.masthead > button { margin-inline-start: auto; border: 1px solid var(--border); background: var(--card); }
.masthead [role=tablist] { margin: 0; border: 0; box-shadow: none; }
main > .alert { display: flex; flex-wrap: wrap; align-items: center; justify-content: space-between; gap: 0.5rem 1rem; margin: 0 0 0.75rem; }
main > [role=tabpanel] { margin: 0; padding: 0; }

@media (max-width: 48rem) {
  .masthead { column-gap: 0.25rem; }
  .masthead [role=tablist] { order: 1; width: 100%; }
}

.panel {
  display: flex;
  flex-direction: column;
  gap: 0.6rem;
  padding: 1rem 1.1rem;
  border: 1px solid var(--border);
  border-radius: var(--radius);
  background: var(--card);
}

.panel :is(h2, p) { margin: 0; }
.panel h2 { font: 600 1.35rem var(--font-heading); }
.panel .details { display: flex; flex-direction: column; gap: 0.4rem; margin: 0; padding: 0; }

.lines { font-variant-numeric: tabular-nums; }
.lines tr { --row-background: transparent; }
.lines :is(td, th) { height: auto; padding: var(--line-padding, 0.4rem) 0; background: none; }
.lines .title { margin-inline-end: 0.5rem; }
.lines :is(td, th):not(:last-child) { padding-inline-end: 0.75rem; }
.lines .note { display: inline-block; color: var(--muted-foreground); }

@page { margin: 14mm; }

@media print {
  /* Warnings are for the mechanic, and a question's detail can have one. */
  .masthead, main .alert, #confirm-detail { display: none; }
  html, body { background: #fff; }
  /* A table's empty margin would otherwise reach past the edge of the sheet. */
  main { overflow-x: clip; }
}
