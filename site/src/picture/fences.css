.rail {
  stroke: #b79b72;
  stroke-width: 4;
}

.pickets {
  fill: #fffdf6;
  stroke: #a68a62;
  stroke-width: 1.2;
  stroke-linejoin: round;
}

.bush { animation: sprout 350ms var(--bounce) backwards; }

.leaves {
  fill: #2c6b4a;
  stroke: #1b4733;
  stroke-width: 2;
  stroke-linejoin: round;
}

.leaf-marks {
  fill: none;
  stroke: #62a473;
  stroke-width: 2.5;
  stroke-linecap: round;
}

@keyframes sprout {
  from { scale: 0; }
}
