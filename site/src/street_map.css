.map {
  width: 56rem;
  max-width: calc(100vw - 1.5rem);
}

ol,
ul {
  display: grid;
  grid-template-columns: repeat(auto-fill, minmax(15rem, 1fr));
  gap: 0.5rem;
  margin: 0;
  padding: 0;
  list-style: none;
}

li { margin: 0; }

.sign {
  display: flex;
  align-items: center;
  gap: 0.6rem;
  width: 100%;
  height: 100%;
  min-height: 3.75rem;
  padding: 0.4rem 0.7rem;
  border: 2px solid transparent;
  border-radius: 0.7rem;
  background: var(--sand);
  color: var(--ink);
  text-align: left;
  text-decoration: none;
}

.sign:hover { background: #fff; border-color: #d8c9a3; }
.sign[aria-current] { background: #fff; border-color: var(--ink); }

.label {
  min-width: 1.5rem;
  color: #2c6b4a;
  font: bold 1.2rem var(--font-sans);
  text-align: center;
}

.words {
  display: grid;
  flex: 1;
}

.words strong { font: bold 1.05rem/1.2 var(--font-heading); }
.in-progress { color: #9a4d00; font-weight: 600; white-space: nowrap; }
.prize { height: 2.6rem; }
