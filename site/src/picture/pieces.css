.piece { transition: transform 600ms cubic-bezier(0.5, 0, 0.2, 1); }
.piece.dragged { opacity: 0.4; }
.shadow { fill: var(--shadow); }

.hop {
  animation: hop 600ms ease-in-out;
  transition: translate 200ms var(--bounce), rotate 200ms var(--bounce);
}

.held .hop {
  translate: 0 -14px;
  rotate: -7deg;
}

@keyframes hop {
  45% { transform: translateY(-34px) scale(1.15); }
}
