svg { display: block; width: 100%; user-select: none; }

.steel { --material: #c3c8cb; }
.copper { --material: #cf8455; }
.brass { --material: #d9b45b; }
.plastic { --material: #55504d; }
.water { --material: #bcdbe2; }
.china { --material: #fbf8f2; }

path {
  --color: var(--material);
  stroke: var(--outline, #33271f);
  stroke-linejoin: round;
  stroke-linecap: round;
}

.bright { fill: color-mix(in srgb, var(--color), white 38%); }
.middle { fill: var(--color); }
.shaded { fill: color-mix(in srgb, var(--color), black 11%); }
.shine { fill: #fff6; stroke: none; }
.line, .tube, .tube_edge { fill: none; }
.tube { stroke: var(--color); }

line { stroke: #a8998a; stroke-dasharray: 7 3 1 3; }
.name { font-size: 14px; text-anchor: middle; }
