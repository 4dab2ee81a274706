.verdict {
  display: flex;
  align-items: center;
  gap: 0.9rem;
}

.verdict p { margin: 0; font-weight: normal; }

.verdict strong {
  display: block;
  font: bold 1.35rem/1.2 var(--font-heading);
}

/* The rosette is pinned over the toolbar's edge, so that winning doesn't resize the picture. */
.prize {
  position: relative;
  flex: none;
  height: 6.5rem;
  margin-top: -3.6rem;
  animation: pin-on 600ms 500ms var(--bounce) backwards;
}

.petals {
  position: absolute;
  inset: 0;
  overflow: hidden;
  pointer-events: none;
}

.petals i {
  position: absolute;
  top: -1.5rem;
  width: 0.9rem;
  height: 0.9rem;
  border-radius: 70% 0;
  animation: fall linear;
}

@keyframes pin-on {
  from { scale: 0; rotate: -90deg; }
}

@keyframes fall {
  to { top: 100%; translate: 4rem 0; rotate: 600deg; }
}

/* On a phone there's no room to spare over the edge. */
@media (max-width: 56rem), (max-height: 30rem) {
  .verdict { gap: 0.5rem; }
  .verdict strong { font-size: 1.05rem; line-height: 1.1; }
  .prize { height: 2.75rem; margin-top: 0; }
}
