@import "stet/look";

@palette { color: #35603f; gray: warm; buttons: ink }

:root {
  --paper: #f8f4ea;
  --white: #fffdf7;
  --tint: #ebe4d2;
  --ink: #1f1c18;
  --faint-ink: #635c51;
  --hairline: #d3cab8;
  --green: #35603f;
  --ochre: #86590a;
  --red: #b3261e;
  --serif: "Iowan Old Style", Georgia, "Liberation Serif", serif;

  --background: var(--paper);
  --secondary: var(--tint);
  --muted: var(--tint);
  --accent: var(--tint);
  --primary-text: var(--green);
  --border: var(--hairline);
  --font-heading: var(--serif);
  --font-sans: "Libre Franklin", "Helvetica Neue", Arial, sans-serif;
  --font-size: 0.9375rem;
  --radius: 2px;
}

@media print {
  :root { --paper: white }
}

body {
  color: var(--ink);
  overflow-wrap: break-word;
  print-color-adjust: exact;
}

h1, h2, h3, p { margin: 0 }

.kicker {
  color: var(--faint-ink);
  font: 700 0.72rem / 1.3 var(--font-sans);
  letter-spacing: 0.1em;
  text-transform: uppercase;
}

.lede { font: 1.1rem / 1.4 var(--serif) }
.problem { color: var(--red); font-size: 0.85rem }
.swatch { position: relative; isolation: isolate; flex: none; width: 0.9rem; height: 0.9rem; border: 1px solid var(--ink) }
.swatch.shade-untraced { border-style: dashed }

.question {
  display: grid;
  grid-template-columns: minmax(0, 1fr);
  gap: 0.7rem;
  padding: 0.9rem 1rem 1rem;
  border: 1.5px solid var(--ink);
  background: var(--white);
  box-shadow: 4px 4px 0 var(--hairline);
}

.question h3 { font: 700 1.4rem / 1.2 var(--serif) }

/* Each origin has a texture as well as a color, so that the diagram survives a photocopier. */
.shade-grown { background: #4f7d58 }

.shade-made {
  background: repeating-linear-gradient(135deg, #4f7d58 0 1.5px, #c3d5b2 1.5px 6px);
}

.shade-bought {
  background: radial-gradient(#9a6412 1.1px, transparent 1.4px) 0 0 / 6px 6px, #edc372;
}

.shade-untraced { background: #ebe6d9 }

.is-approved { --tone: var(--green) }
.is-unfinished { --tone: var(--faint-ink) }
.is-waiting { --tone: var(--ochre) }
.is-over_limit, .is-barred { --tone: var(--red) }
