section { max-width: 72rem; margin-inline: auto; font-variant-numeric: tabular-nums; }
.serial { font-weight: 600; }
.customer, .machine { overflow-wrap: anywhere; }
.buttons { display: flex; gap: 0.4rem; }
header { display: flex; flex-wrap: wrap; align-items: center; gap: 0.5rem; }
header h2 { flex: 1; }
section :global(tr) { --row-background: transparent; }
