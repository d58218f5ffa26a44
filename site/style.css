@import "stet/look";

@palette { color: #1f6f6b; gray: warm }

:root {
  --ink: #2a2438;
  --paper: #fffaf0;
  --page: #f8eedb;
  --gold: #ffc83d;
  --faint: #655c70;
  --outline: 2px solid var(--ink);
  --font-sans: "Trebuchet MS", system-ui, sans-serif;
  --font-heading: Rockwell, "Roboto Slab", Georgia, serif;
}

.game {
  display: grid;
  grid-template: "stage header" auto "stage side" minmax(0, 1fr) / minmax(0, 1fr) 23rem;
  height: 100dvh;
  background: var(--page);
  color: var(--ink);
}

.game > header {
  grid-area: header;
  display: flex;
  align-items: center;
  padding: 0.7rem 0.6rem 0.7rem 1.1rem;
  border-bottom: var(--outline);
}

h1 { margin: 0 auto 0 0; font-size: 1.35rem; font-weight: 700; white-space: nowrap }

.stage { grid-area: stage; position: relative; border-right: var(--outline) }

#tower { display: block; width: 100%; height: 100% }
