.paper {
  --line-padding: 0.28rem;
  display: flex;
  flex-direction: column;
  gap: 1.4rem;
  background: #fff;
  color: var(--espresso);
  font-variant-numeric: tabular-nums lining-nums;
}

@media screen {
  .paper { padding: clamp(0.8rem, 4vw, 3rem); box-shadow: 0 2px 14px #33231b26; }
}

/* This keeps the line to sign on the first sheet of a usual estimate. */
@media print {
  .paper { --line-padding: 0.18rem; gap: 0.9rem; }
}

header { display: flex; flex-wrap: wrap; justify-content: space-between; gap: 1rem; padding-bottom: 1rem; border-bottom: 3px double; overflow-wrap: anywhere; }
h2 { margin: 0 0 0.3rem; font: 600 1.9rem / 1.1 var(--font-heading); }
p { margin: 0; }
.reference { display: flex; flex-wrap: wrap; align-items: baseline; column-gap: 0.9rem; max-width: 26rem; }
#number { font: 600 1.2rem var(--font-heading); font-variant-numeric: lining-nums; }
#signature { align-self: end; width: min(18rem, 100%); margin-top: 2rem; border-top: 1px solid; break-before: avoid; }
address { display: flex; flex-direction: column; font-style: normal; white-space: pre-line; }
address strong { font: 600 1.2rem / 1.7 var(--font-heading); }

.itemized { display: grid; grid-template-columns: minmax(0, 1fr); gap: 1rem 2rem; align-items: start; }

@media print, (min-width: 44rem) {
  .itemized { grid-template-columns: repeat(2, minmax(0, 1fr)); }
  dl { grid-column: 2; }
}

dl { display: grid; grid-template-columns: 1fr auto; gap: 0.15rem 0; margin: 0; break-inside: avoid; }
dt, dd { margin: 0; color: inherit; font-size: inherit; }
dd { text-align: end; }
.sum { margin-top: 0.3rem; padding-top: 0.3rem; border-top: 1px solid; font: 600 1.5rem var(--font-heading); }
