.heading h2 {
  margin: 0 0 0.4rem;
  font: bold 1.6rem/1.15 var(--font-heading);
}

.heading p {
  margin: 0;
  line-height: 1.45;
}

.tally {
  display: flex;
  gap: 0.4rem;
  margin: 0;
}

.tally div {
  flex: 1 1 auto;
  display: flex;
  flex-direction: column-reverse;
  align-items: center;
  padding: 0.45rem 0.4rem;
  border-radius: 0.7rem;
  background: var(--sand);
  transition: background 500ms;
}

.tally .envious { background: #b5e88a; }

.tally dt {
  color: var(--ink);
  font-size: 0.75rem;
  white-space: nowrap;
}

.tally dd {
  margin: 0;
  font: bold 1.6rem/1.1 var(--font-sans);
}

.toolbar {
  display: grid;
  grid-template: "line skip number buttons" minmax(3.2rem, auto) / minmax(0, 1fr) auto auto auto;
  align-items: center;
  padding: 0.5rem 1.25rem;
  border-top: 2px solid var(--ink);
  background: var(--paper);
}

.prompt {
  grid-area: line;
  margin: 0;
  font-weight: 600;
  line-height: 1.3;
}

.skip { grid-area: skip; }

.scene-number {
  grid-area: number;
  margin: 0 0.75rem;
  font-size: 0.85rem;
  font-variant-numeric: tabular-nums;
  white-space: nowrap;
}

/* No button moves when Hint gives way to Next street, so a run of clicks stays on its step. */
.buttons {
  grid-area: buttons;
  display: grid;
  grid-template-columns: repeat(4, minmax(0, 1fr)) repeat(2, minmax(0, 1.3fr));
  gap: 0.25rem;
  width: 24rem;
}

.skip,
.buttons > :global(*) {
  flex-direction: column;
  gap: 0.1rem;
  height: 2.75rem;
  min-height: 0;
  padding: 0;
  font-size: 0.75rem;
  line-height: 1.1;
  touch-action: manipulation;
}

.skip { width: 2.75rem; }

/* Beside the side panel there may be no room for one row, so the buttons go under the line. */
@media (56rem < width <= 76rem) and (height > 30rem) {
  .toolbar {
    grid-template:
      "line line line" minmax(3rem, auto)
      "number skip buttons" auto / minmax(0, 1fr) 3rem auto;
  }

  .scene-number { margin: 0; }
}

.gossip {
  font-size: 0.85rem;
  line-height: 1.35;
}

.gossip h3 {
  margin: 0 0 0.4rem;
  font: italic 1.05rem var(--font-heading);
}

.gossip ol {
  margin: 0;
  padding-left: 1.5rem;
}

.gossip li { margin: 0 0 0.7rem; }
.gossip li::marker { font-weight: bold; }
.gossip p { margin: 0; text-wrap: wrap; }
.gossip .quiet { color: var(--muted-foreground); }

.deed {
  display: flex;
  align-items: baseline;
  justify-content: space-between;
  gap: 0.5rem;
}

.put-back {
  display: flex;
  align-items: center;
  gap: 0.5rem;
  margin-bottom: 0.6rem;
}

.gossip button { flex: none; touch-action: manipulation; }

.gossip .remark {
  margin-top: 0.3rem;
  padding: 0.3rem 0.5rem;
  border-radius: 0.45rem;
}

.trade { background: #ffeab0; }
.envy { background: #d9f3c2; }

@media (max-width: 56rem), (max-height: 30rem) {
  .heading { display: contents; }

  .heading h2 {
    grid-area: name;
    margin: 0;
    padding-left: 0.6rem;
    overflow: hidden;
    font-size: 1.1rem;
    line-height: 1.3;
    text-overflow: ellipsis;
    white-space: nowrap;
  }

  .heading small { grid-area: caption; padding: 0.6rem 0.6rem 0; }
  .heading p { grid-area: intro; padding: 0 0.6rem; line-height: 1.3; }
  .tally { grid-area: tally; align-items: center; gap: 0.25rem; padding: 0 0.6rem; }

  .tally div {
    flex-direction: row;
    align-items: baseline;
    justify-content: center;
    gap: 0.35rem;
    padding: 0.2rem 0.5rem;
  }

  .tally dd { font-size: 1rem; }

  /* The line has room for three rows, so that the longest doesn't push the buttons away. */
  .toolbar {
    grid-area: toolbar;
    grid-template-rows: minmax(3.25rem, auto);
    padding: 0.25rem 0.6rem;
    border-bottom: 2px solid var(--ink);
  }

  .prompt { font-size: 0.8125rem; line-height: 1rem; }
  .scene-number { margin: 0 0.5rem; font-size: 0.75rem; line-height: 1rem; }
  .buttons { width: 22rem; gap: 0.2rem; }
  .buttons > :global(*) { font-size: 0.6875rem; }
}

@media (max-width: 40rem), (max-width: 56rem) and (orientation: portrait) {
  .tally { align-items: start; }

  .toolbar {
    grid-template:
      "number skip" 1rem
      "line skip" minmax(3rem, auto)
      "buttons buttons" auto / minmax(0, 1fr) auto;
    padding-block: 0.125rem 0.25rem;
  }

  .scene-number { margin: 0; }
  .buttons { width: auto; }
}
