.arrow {
  --color: #17823a;
  --casing: #fff;
  pointer-events: none;
  stroke-linecap: round;
  stroke-linejoin: round;
}

.arrow.on-ring {
  --color: #ffc61a;
  --casing: #7a4a00;
}

.strokes { animation: appear 350ms 300ms backwards; }
.on-ring .strokes { animation: appear 350ms 300ms backwards, tug 350ms 650ms infinite alternate; }
.casing { fill: none; stroke: var(--casing); stroke-width: 11; }
.shaft { fill: none; stroke: var(--color); stroke-width: 6; }

.head {
  fill: var(--color);
  stroke: var(--casing);
  stroke-width: 5;
  paint-order: stroke;
}

@keyframes appear {
  from { opacity: 0; translate: -16px 0; }
}

@keyframes tug {
  to { translate: 9px 0; }
}
