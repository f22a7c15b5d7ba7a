svg { display: block; width: 100%; height: var(--drawing-height, auto); user-select: none; }

.steel { --material: #c3c8cb; }
.copper { --material: #cf8455; }
.brass { --material: #d9b45b; }
.plastic { --material: #55504d; }
.water { --material: #bcdbe2; }
.china { --material: #fbf8f2; }

/* A tint all but hides a part's own material. */
.worn { --tint: var(--worn); --outline: #58120b; }
.comes_off { --tint: var(--comes-off); --outline: #173a5e; }
.would_come_off { --tint: #d5e6f6; --outline: #3f6a96; }
.stays { --tint: var(--stays); --outline: #a8998a; }

path {
  --color: color-mix(in srgb, var(--tint, var(--material)) 88%, var(--material));
  stroke: var(--outline, var(--espresso));
  stroke-linejoin: round;
  stroke-linecap: round;
  transition: fill 0.2s, stroke 0.2s;
}

.bright { fill: color-mix(in srgb, var(--color), white 38%); }
.middle { fill: var(--color); }
.shaded { fill: color-mix(in srgb, var(--color), black 8%); }
.shine { fill: #fff6; stroke: none; }
.line, .tube, .tube_edge { fill: none; }
.tube { stroke: var(--color); }

.part { cursor: pointer; outline: none; }
.part[aria-disabled=true] { cursor: inherit; opacity: 1; }
.halo { fill: transparent; stroke: transparent; stroke-width: 16; }
.part:focus-visible .halo { stroke: #f0b53c; }

@media (hover: hover) {
  .part:not([aria-disabled=true]):hover .halo { stroke: #f6dc9f; }
}

line { stroke: #b5a797; stroke-dasharray: 7 3 1 3; }

.name {
  font-size: 14px;
  text-anchor: middle;
  fill: var(--outline, var(--espresso));
  stroke: var(--paper);
  stroke-width: 4;
  stroke-linejoin: round;
  paint-order: stroke;
}

.worn .name { font-weight: 700; fill: #a82315; }
.stays .name { fill: #74675a; }
.seal { fill: var(--paper); stroke: var(--seal); stroke-width: 4.5; }
.tag rect { fill: var(--cheap); }
.tag text { fill: #fff; font-size: 13px; font-weight: 600; text-anchor: middle; }

.shifted { transition: translate 0.8s ease-in-out, scale 0.8s ease-in-out; }
line, .name, .tag, .seal { transition: opacity 0.3s 0.6s; }

.assembled .shifted { translate: 20px 70px !important; scale: 2; }
.assembled .halo { stroke-width: 4; }
.assembled :is(line, .name, .tag, .seal) { opacity: 0; pointer-events: none; transition-delay: 0s; }

/* A new job's machine arrives whole, and comes apart. */
@media (prefers-reduced-motion: no-preference) {
  .arriving .shifted { animation: come-apart 1s 0.4s ease-in-out backwards; }
  .arriving :is(line, .name) { animation: appear 0.4s 1.2s backwards; }
}

@keyframes come-apart {
  from { translate: 20px 70px; scale: 2; }
}

@keyframes appear {
  from { opacity: 0; }
}

@media (prefers-reduced-motion: reduce) {
  .shifted, line, .name, .tag, .seal { transition: none; }
}
