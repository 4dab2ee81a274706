.spot {
  cursor: pointer;
  outline: none;
  pointer-events: auto;
  -webkit-tap-highlight-color: transparent;
}

.spot.inert,
.spot[aria-disabled="true"],
.outline { pointer-events: none; }

.target { fill: transparent; }
.handle { cursor: grab; }

.outline {
  fill: transparent;
  stroke: transparent;
  stroke-width: 3;
  transition: fill 150ms;
}

@media (hover: hover) {
  .spot:hover .outline { fill: rgb(255 255 255 / 0.5); }
}

.spot.hinted .outline {
  fill: rgb(255 255 255 / 0.3);
  stroke: #d97800;
  stroke-width: 4;
  stroke-dasharray: 10 7;
  animation: march 700ms linear 6;
}

.spot.under-drag .outline,
.spot[aria-pressed="true"] .outline {
  fill: rgb(255 255 255 / 0.7);
  stroke: var(--chosen);
}

.spot:focus-visible .outline { stroke: var(--ink); }

.opening {
  fill: #fff;
  stroke: #2c6b4a;
  stroke-width: 2.2;
  stroke-linecap: round;
}

@keyframes march {
  to { stroke-dashoffset: -17; }
}
