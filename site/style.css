@import "stet/look";

@palette { color: #256b4a; gray: warm }

:root {
  --radius: 10px;
  --font-size: 15px;
  --font-heading: "Iowan Old Style", "Palatino Linotype", Charter, "Liberation Serif", serif;
  --paper: light-dark(#f7f2e8, #141210);
  --well: light-dark(#f5efe3, #2a2622);

  /* These colors mean the same on the calendar strip, the supply bars and the delivery meter. */
  --at-home: light-dark(#bfb298, #7d735f);
  --bought: light-dark(#37916a, #4fb585);
  --forward: light-dark(#e3a21a, #e8b444);
  --delivery: light-dark(#c2410c, #fb8a56);
  --away: repeating-linear-gradient(135deg, light-dark(#b9d5ee, #33506b) 0 3px, light-dark(#e7f1fa, #1d2c3a) 3px 7px);
}

body { background: var(--paper); }
h2 { font: 700 1.375rem var(--font-heading); }
.panel { border: 1px solid var(--border); border-radius: 16px; background: var(--card); }

dialog.roomy { width: 46rem; }
dialog.roomy form { max-width: none; grid-template-columns: minmax(0, 1fr); }
