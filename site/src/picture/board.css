.board {
  display: block;
  width: 100%;
  height: 100%;
  user-select: none;
}

.lawn {
  fill: #f1efc4;
  stroke: #b79b72;
  stroke-width: 2;
  transition: fill 500ms;
}

.lawn.green { fill: #b5e88a; }
.stripe { fill: rgb(255 255 255 / 0.16); }
.layers { pointer-events: none; }
.hedge { transition: translate 150ms, opacity 150ms; }
.hedge.held { translate: 0 -7px; opacity: 0.6; }

/* The picture takes no more of a phone's first screen than the bars leave. */
@media (max-width: 56rem), (max-height: 30rem) {
  .board { height: auto; max-height: max(100svh - var(--bars), 12rem); }
}
