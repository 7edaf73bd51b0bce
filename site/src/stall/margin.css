.pointer { position: absolute; inset: 0; pointer-events: none }
.pointer svg { position: absolute; width: 100%; height: 100%; overflow: visible }
.pointer .gutter { left: 100%; width: calc(var(--inset) + var(--gutter)) }

/* A pale edge keeps a line visible where it crosses another crate. */
.pointer .level { filter: drop-shadow(0 1.5px var(--white)) drop-shadow(0 -1.5px var(--white)) }
.pointer .pin { position: absolute; z-index: 1; translate: -50% -50% }

path {
  fill: none;
  stroke: var(--tone);
  stroke-width: 1.5;
  vector-effect: non-scaling-stroke;
}

.pin {
  display: inline-block;
  width: 1.1rem;
  border-radius: 50%;
  outline: 1.5px solid var(--paper);
  background: var(--tone);
  color: white;
  font: 700 0.7rem / 1.1rem var(--font-sans);
  text-align: center;
  vertical-align: 0.12em;
}

/* The rows are equal, so each line knows its note's height. */
.notes {
  grid-area: notes;
  display: grid;
  grid-template-columns: minmax(0, 1fr);
  grid-auto-rows: 1fr;
  align-items: center;
  margin: 0.6rem 0 0 var(--gutter);
  padding: 0;
  list-style: none;
}

li { margin-block: 0.3rem; padding-left: 0.5rem; border-left: 1.5px solid var(--tone) }
h3 { font: 700 1.05rem / 1.25 var(--serif) }
li p { font-size: 0.78rem; line-height: 1.25 }
strong { color: var(--tone) }

.no-notes {
  grid-area: notes;
  align-self: center;
  margin-left: var(--gutter);
  color: var(--faint-ink);
  font: italic 1rem / 1.3 var(--serif);
}

/* On a phone the notes go under the stall, and their numbers do the pointing. */
@media (max-width: 38rem) {
  .pointer svg { display: none }
  .notes, .no-notes { grid-auto-rows: auto; margin: 0.6rem 0 0 }
}

/* So they do on paper, where many or long notes in the margin would make the stall taller than a sheet. */
@media print {
  :global(.crowded) .pointer svg { display: none }
  :global(.crowded) .notes { grid-template-columns: repeat(3, minmax(0, 1fr)); grid-auto-rows: auto; align-items: start; gap: 0 1rem; margin-left: 0 }
  li { break-inside: avoid }
}
