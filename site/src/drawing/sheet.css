.drawing-sheet {
  position: relative;
  overflow: hidden;
  border: 1px solid #d9cdb9;
  border-radius: var(--radius);
  background: var(--paper);
  color: var(--espresso);
}

.drawing-sheet :global(.zoomable-frame) { background: none; }

@media screen and (min-width: 60rem) {
  .drawing-sheet { position: sticky; top: 0.5rem; --drawing-height: max(32rem, 100dvh - 8.1rem); }
}

footer {
  display: flex;
  flex-wrap: wrap;
  align-items: center;
  justify-content: space-between;
  gap: 0.4rem 1rem;
  padding: 0.55rem 1rem;
  border-top: 1px solid #d9cdb9;
  font-size: 0.82rem;
}

ul { display: flex; flex-wrap: wrap; gap: 0.2rem 1rem; margin: 0; padding: 0; }
li { display: flex; align-items: center; gap: 0.4rem; margin: 0; }
li::before { content: ""; box-sizing: border-box; width: 0.8rem; height: 0.8rem; border-radius: 3px; }
.worn::before { background: var(--worn); }
.comes-off::before { background: var(--comes-off); }
.stays::before { background: var(--stays); border: 1px solid #a8998a; }
.new-seal::before { border: 3px solid var(--seal); border-radius: 50%; }
.cheap::before { width: 1.3rem; border-radius: 1rem; background: var(--cheap); }

label { font-size: inherit; font-weight: 400; }

.caption { position: absolute; top: 0.7rem; left: 1rem; display: grid; margin: 0; pointer-events: none; }
.caption strong { font: 600 1.2rem var(--font-heading); }

@media (max-width: 40rem) {
  .caption { display: none; }
}
