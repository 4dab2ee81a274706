@import "stet/look";

@palette { color: #2c6b4a; gray: warm }

:root {
  --ink: #3a2e3a;
  --paper: #fffaf0;
  --sand: #f3ead3;
  --chosen: #2f6fe0;
  --envy: #7fdc55;
  --font-heading: "Iowan Old Style", "Palatino Linotype", Palatino, Georgia, serif;
  --shadow: rgb(70 70 30 / 0.16);
  --bounce: cubic-bezier(0.3, 1.5, 0.6, 1);
}


dialog {
  border: 2px solid var(--ink);
  background: var(--paper);
  color: var(--ink);
}

dialog > header {
  display: flex;
  align-items: center;
  justify-content: space-between;
  margin-bottom: 0.75rem;
}

dialog h2 {
  margin: 0;
  font: bold 1.6rem var(--font-heading);
}

dialog h3 {
  margin: 1rem 0 0.5rem;
  font: italic 1.1rem var(--font-heading);
}

@media (prefers-reduced-motion: reduce) {
  * {
    animation: none !important;
    transition: none !important;
  }
}
