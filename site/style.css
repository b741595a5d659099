@import "stet/look";

@palette { color: #14756a; gray: warm }

/* Three colors mean the same thing everywhere: rows that are kept, lost and repeated. */
:root {
  --font-heading: "Iowan Old Style", "Palatino Linotype", Charter, Georgia, serif;
  --paper: light-dark(#f6f3ec, #171614);
  --sheet: light-dark(#fffefb, #211f1c);
  --kept: light-dark(#2a9d8f, #3bb3a4);
  --lost: light-dark(#dc5546, #ec7063);
  --repeated: light-dark(#eaa62f, #e3a63b);
  --lost-text: light-dark(#b0301f, #ff9d91);
  --repeated-text: light-dark(#82530a, #f3c46f);
  --repeated-wash: light-dark(#fdf1d8, #3a2e17);
}

body { background: var(--paper) }

h1, h2, h3, h4, p { margin-block: 0 }
h2, h3 { font-family: var(--font-heading) }
code { overflow-wrap: anywhere }

.panel, .pile { display: grid; grid-template-columns: minmax(0, 1fr); gap: 1rem }

.panel {
  padding: clamp(0.875rem, 2vw, 1.5rem);
  border: 1px solid var(--border);
  border-radius: 14px;
  background: var(--sheet);
  scroll-margin: 3.25rem;
}

.panel > header { display: flex; flex-wrap: wrap; gap: 0.5rem 1rem; align-items: start }
.panel > header hgroup { flex: 1 1 18rem; min-width: 0 }
.panel h2 { font-size: 1.4rem; overflow-wrap: anywhere }
.panel table { --row-background: var(--sheet) }
.panel:focus { outline: none }

.lost { color: var(--lost-text) }
.repeated { color: var(--repeated-text) }

.ribbon-kept { fill: var(--kept) }
.ribbon-repeated { fill: var(--repeated) }
.ribbon-lost { fill: var(--lost); mask-image: linear-gradient(to right, black 35%, transparent) }
