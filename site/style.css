@import "stet/look";

@palette { color: #b3304f; gray: warm }

:root {
  --font-sans: "Iowan Old Style", Palatino, Georgia, "Liberation Serif", serif;
  --font-heading: var(--font-sans);
  --font-size: 16px;
  --radius: 4px;

  /* These match the inks that the canvases are painted in. */
  --ink: #33231f;
  --paper: #f8efd9;
  --red: #b3304f;
  --stem: #2f5d3f;
  --brass: #e2ad3f;
  --gleam: #ffe9a3;
  --mahogany: #6b3626;
  --lifted: 0 1px 2px #33231f55, 0 6px 16px #33231f33;
}

body {
  min-height: 100dvh;
  color: var(--ink);
  font-variant-numeric: lining-nums tabular-nums;
  background: repeating-linear-gradient(90deg, #ece0c4 0 22px, #e7d9ba 22px 26px);
}

button { touch-action: manipulation }

kbd {
  padding: 0 .3em;
  border: 1px solid;
  border-radius: 3px;
  background: none;
  color: inherit;
  font: bold .8em system-ui, sans-serif;
}

/* A prize from the flower show. */
.rosette { border-radius: 50%; outline: 5px dotted var(--prize); outline-offset: -2px; background: var(--prize); color: var(--ink) }
.rosette.first { --prize: #f3c23f }
.rosette.second { --prize: #c3ccd6 }
.rosette.third { --prize: #e2a172 }
