.page {
  display: grid;
  grid-template-columns: 19rem minmax(0, 1fr);
  height: 100dvh;
  background: var(--paper);
  color: var(--ink);
}

.side {
  display: flex;
  flex-direction: column;
  gap: 1.1rem;
  padding: 1.25rem;
  overflow-y: auto;
  border-right: 2px solid var(--ink);
}

h1 {
  margin: 0;
  color: #1f8a3c;
  font: bold 2.3rem/0.95 var(--font-heading);
}

h1 small {
  display: block;
  color: var(--ink);
  font: italic 1.05rem/1.3 var(--font-heading);
  letter-spacing: 0.02em;
}

main {
  display: grid;
  grid-template-rows: minmax(0, 1fr) auto;
  min-height: 0;
}

.scene { position: relative; }

header {
  display: flex;
  flex-direction: column;
  gap: 0.8rem;
}

nav {
  display: flex;
  gap: 0.4rem;
}

/* In one column the page scrolls, and the gossip goes below the picture. */
@media (max-width: 56rem) {
  .page {
    display: flex;
    flex-direction: column;
    height: auto;
    min-height: 100dvh;
  }

  .side,
  main { display: contents; }

  header {
    flex-direction: row;
    align-items: center;
    justify-content: space-between;
    padding: 0.6rem 0.9rem;
  }

  h1 { font-size: 1.5rem; }
  h1 small { font-size: 0.8rem; }

  .scene { border-block: 2px solid var(--ink); }

  .news {
    order: 1;
    flex: 1;
    padding: 0.9rem;
  }
}
