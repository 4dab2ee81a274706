.figure {
  stroke: var(--ink);
  stroke-width: 2;
  stroke-linecap: round;
  stroke-linejoin: round;
}

.shadow { fill: var(--shadow); }
.shoes { fill: var(--ink); }
.coat { fill: var(--coat); }
.hair { fill: var(--hair); }
.line { fill: none; }
.eye { fill: #fff; stroke-width: 1.2; }
.pupil { fill: var(--ink); stroke: none; }
.cheeks { stroke: rgb(240 100 100 / 0.35); stroke-width: 7; }
.arm { transition: transform 300ms; }

.skin {
  fill: var(--skin);
  transition: fill 500ms;
}

.green .skin { fill: #4fc23a; }
.green .figure { animation: fume 2.6s infinite; }
.cheering .figure { animation: jump 300ms 500ms 10 alternate ease-out; }

@keyframes jump {
  to { translate: 0 -14px; }
}

@keyframes fume {
  0%, 16%, 100% { translate: 0 0; }
  4%, 12% { translate: 0 -3px; }
  8% { translate: 0 0; }
}
