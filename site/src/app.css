.page {
  display: grid;
  grid-template-columns: 19rem minmax(0, 1fr);
  height: 100dvh;
  background: var(--paper);
  color: var(--ink);
}

.side {
  display: flex;
  flex-direction: column;
  gap: 1.1rem;
  padding: 1.25rem;
  overflow-y: auto;
  border-right: 2px solid var(--ink);
}

h1 {
  margin: 0;
  color: #1f8a3c;
  font: bold 2.3rem/0.95 var(--font-heading);
}

h1 small {
  display: block;
  color: var(--ink);
  font: italic 1.05rem/1.3 var(--font-heading);
  letter-spacing: 0.02em;
}

main {
  display: grid;
  grid-template-rows: minmax(0, 1fr) auto;
  min-height: 0;
}

.scene { position: relative; }

header {
  display: flex;
  flex-direction: column;
  gap: 0.8rem;
}

nav {
  display: flex;
  gap: 0.4rem;
}

/* In one column, all that's needed to play is on the first screen, and the introduction and the
   gossip are a scroll below it. `--bars` is the height of all that's there but the picture. */
@media (max-width: 56rem), (max-height: 30rem) {
  .page {
    --bars: 6.875rem;
    grid-template:
      "title tally nav" 1.125rem
      "name tally nav" 1.625rem
      "scene scene scene" auto
      "toolbar toolbar toolbar" auto
      "caption caption caption" auto
      "intro intro intro" auto
      "news news news" 1fr / minmax(0, 1fr) auto auto;
    height: auto;
    min-height: 100dvh;
  }

  .side,
  header,
  main { display: contents; }

  h1 {
    grid-area: title;
    align-self: end;
    padding-left: 0.6rem;
    font-size: 0.85rem;
    white-space: nowrap;
  }

  h1 small { display: inline; font-size: 0.8rem; line-height: 1; }

  nav {
    grid-area: nav;
    align-items: center;
    gap: 0.25rem;
    padding-right: 0.6rem;
  }

  .scene { grid-area: scene; border-top: 2px solid var(--ink); }
  .news { grid-area: news; padding: 0.9rem 0.6rem; }
}

/* The tally and the buttons each take a row of their own. */
@media (max-width: 40rem), (max-width: 56rem) and (orientation: portrait) {
  .page {
    --bars: 12.125rem;
    grid-template:
      "title nav" 1.125rem
      "name nav" 1.625rem
      "tally tally" 1.875rem
      "scene scene" auto
      "toolbar toolbar" auto
      "caption caption" auto
      "intro intro" auto
      "news news" 1fr / minmax(0, 1fr) auto;
  }
}
