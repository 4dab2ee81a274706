.wall,
.roof,
.chimney {
  stroke: var(--ink);
  stroke-width: 2;
  stroke-linejoin: round;
}

.wall { fill: var(--paper); }
.chimney { fill: #c98d6d; }

.name {
  fill: #fff;
  stroke: rgb(40 20 30 / 0.35);
  stroke-width: 3;
  stroke-linejoin: round;
  paint-order: stroke;
  font: bold 19px var(--font-heading);
  text-anchor: middle;
}

.choice rect {
  fill: transparent;
  stroke: transparent;
  stroke-width: 2;
  transition: fill 400ms, stroke 120ms;
}

.choice.owned rect { fill: #fff; stroke: var(--ink); }
.choice.envied rect { fill: var(--envy); }
.choice.scorned { opacity: 0.4; }
.choice.traced { opacity: 1; }
.choice.traced:not(.owned) rect { stroke: var(--chosen); stroke-dasharray: 4 3; }

.place {
  fill: var(--ink);
  font-size: 10.5px;
  text-anchor: middle;
}

.place.beside {
  font-size: 13px;
  text-anchor: end;
}

.owned .place { font-weight: bold; }
