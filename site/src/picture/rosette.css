.rosette {
  display: block;
  height: 100%;
  stroke: var(--ink);
  stroke-width: 2;
  stroke-linejoin: round;
}

.gold { --metal: #ffc933; --ribbon: #d8453b; }
.silver { --metal: #d5dbe4; --ribbon: #4d7fc4; }
.bronze { --metal: #d3925c; --ribbon: #7d63b8; }

.ribbon { fill: var(--ribbon); }
.frill, .center { fill: var(--metal); }
.star { fill: #fff; stroke-width: 1.5; }
