@import "stet/look";

@palette { color: #a4431f; gray: warm }

:root {
  color-scheme: light;
  --paper: #f7f0df;
  --sheet: #fffbf1;
  --ink: #3a2c1e;
  --faded: #6f604b;
  --rule: #dccfb0;
  --clay: #a4431f;
  --leaf: #47652c;
  --radius: 5px;
  --font-heading: "Iowan Old Style", "Palatino Linotype", Georgia, "Liberation Serif", serif;
}

body { background: var(--paper); color: var(--ink); }
h1, h2, h3 { font-family: var(--font-heading); letter-spacing: 0; }
h1, h2, h3, p, ul, ol, dl, dd, figure { margin: 0; }
ul, ol { padding: 0; list-style: none; }
canvas { display: block; width: 100%; height: auto; }

.game { max-width: 1640px; margin-inline: auto; padding: 0 20px 16px; }

.masthead { display: flex; flex-wrap: wrap; align-items: center; gap: 10px 28px; padding-block: 12px; }
.masthead h1 { font-size: 1.6rem; line-height: 1.1; }
.masthead hgroup p { margin: 0; color: var(--faded); font-size: 0.8rem; }

/* The field is as wide as it can be while it and the advice below it still fit the window. */
.season {
  display: grid;
  grid-template-columns: minmax(0, max(560px, calc((100dvh - 196px) * 1000 / 740))) minmax(370px, 1fr);
  gap: 20px;
}

.field { position: relative; overflow: hidden; border-radius: 6px; box-shadow: 0 2px 10px #3a2c1e44; }

@media (max-width: 900px) {
  .game { padding-inline: 10px; }
  .season { grid-template-columns: minmax(0, 1fr); gap: 12px; }
}
