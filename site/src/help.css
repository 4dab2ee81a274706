.help {
  width: 41rem;
  max-width: calc(100vw - 1.5rem);
}

ol {
  margin: 0;
  padding-left: 1.3rem;
}

ol li { margin-bottom: 0.5rem; }
p { margin: 0 0 0.4rem; }

.legend {
  display: grid;
  grid-template-columns: repeat(auto-fit, minmax(8rem, 1fr));
  gap: 0.5rem;
  margin: 0;
  padding: 0;
  list-style: none;
}

.legend li {
  display: flex;
  align-items: center;
  gap: 0.5rem;
  margin: 0;
  font-size: 0.85rem;
  line-height: 1.2;
}

.legend svg {
  flex: none;
  width: 2.75rem;
}
