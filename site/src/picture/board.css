.board {
  display: block;
  width: 100%;
  height: 100%;
  user-select: none;
}

.lawn {
  fill: #f1efc4;
  stroke: #b79b72;
  stroke-width: 2;
  transition: fill 500ms;
}

.lawn.green { fill: #b5e88a; }
