.bench { display: grid; grid-template-columns: minmax(0, 1fr); gap: 1.25rem; align-items: start; }
.side { display: flex; flex-direction: column; gap: 1rem; outline: none; }
.finder { display: grid; }

@media screen and (min-width: 60rem) {
  .bench { grid-template-columns: minmax(0, 1fr) clamp(24rem, 33vw, 30rem); }
}

.complaint { justify-content: space-between; height: auto; padding: 0.7rem 0.9rem; white-space: normal; }
.complaint q { font: italic 1.05rem var(--font-heading); text-align: start; }
.complaint small { color: var(--muted-foreground); }
