.definitions {
  position: absolute;
  width: 0;
  height: 0;
}

.art {
  stroke: var(--ink);
  stroke-width: 3;
  stroke-linecap: round;
  stroke-linejoin: round;
}
