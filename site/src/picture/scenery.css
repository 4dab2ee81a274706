.meadow { fill: #cfdda3; }
.sky { fill: #cdeaf5; }
.cloud { fill: #fff; opacity: 0.85; }
.far-hill { fill: #bfdfd0; }
.near-hill { fill: #c4dbab; }
.pavement { fill: #e9dfca; }
.road { fill: #b3adac; }
.shadow { fill: var(--shadow); }
.trunk { fill: #9a7350; }
.crown { fill: #93b872; }
.blossom .crown { fill: #f3c9d2; }

.road-line {
  stroke: #f6f0e1;
  stroke-width: 4;
  stroke-dasharray: 34 30;
}

.fruit {
  stroke: #e58a6b;
  stroke-width: 8;
  stroke-linecap: round;
}

.blossom .fruit { stroke: #fff5f5; }

.tuft, .petals, .pollen { fill: none; stroke-linecap: round; }
.tuft { stroke: #b2c783; stroke-width: 2; }
.petals { stroke: #f4f7e3; stroke-width: 6; }
.pollen { stroke: #efd36f; stroke-width: 4; }
