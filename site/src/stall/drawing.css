.scene {
  /* These are how far the pile is from each side of the stall, and the stall from the notes. */
  --inset: 1.6rem;
  --gutter: 2.2rem;
  display: grid;
  grid-template: "awning ." auto "bay notes" 1fr "counter ." auto / minmax(0, 1fr) min(15rem, 36%);
}

.awning {
  grid-area: awning;
  z-index: 1;
  width: 100%;
  fill: var(--white);
  stroke: var(--ink);
  stroke-width: 1.4;
  stroke-linejoin: round;
}

.inked { fill: #4a453d }
.bay { grid-area: bay; position: relative; min-height: clamp(18rem, 100vh - 31rem, 26rem) }

/* These are the two posts, which run from under the awning to the ground. */
.bay::before {
  content: "";
  position: absolute;
  inset: -1.6rem 0.6rem 0;
  border-inline: 5px double var(--ink);
}

.pile { position: absolute; inset: 0.6rem var(--inset) 0 }

.counter {
  grid-area: counter;
  border-bottom: 2px solid var(--ink);
}

.counter::after {
  content: "";
  display: block;
  height: 1.1rem;
  margin-inline: 0.6rem;
  border-inline: 5px double var(--ink);
  background: repeating-linear-gradient(120deg, var(--hairline) 0 1px, transparent 1px 5px);
}

.sign {
  padding: 0.55rem;
  border: 1.5px solid var(--ink);
  border-top-width: 5px;
  background: var(--white);
  font: 700 1.05rem / 1.2 var(--serif);
  letter-spacing: 0.14em;
  text-align: center;
  text-transform: uppercase;
}

.crate {
  --edge: var(--ink);
  position: absolute;
  display: grid;
  place-content: center;
  min-width: 0;
  min-height: 0;
  padding: 0;
  border-radius: 0;
  isolation: isolate;
  container-type: size;
}

/* The outline, the gaps between the slats, and a nailed batten at each end. */
.crate::before {
  --batten: min(9px, 12cqw);
  --nails: radial-gradient(circle, var(--edge) 1px, transparent 1.4px);
  --wood: #fffdf799;
  content: "";
  position: absolute;
  inset: 1.5px;
  border: 1.5px solid var(--edge);
  box-shadow: 0 0 0 1.5px var(--paper);
  background:
    var(--nails) left top / var(--batten) 24px no-repeat round,
    var(--nails) right top / var(--batten) 24px no-repeat round,
    linear-gradient(to left, var(--edge) 1px, var(--wood) 0) left / var(--batten) no-repeat,
    linear-gradient(to right, var(--edge) 1px, var(--wood) 0) right / var(--batten) no-repeat,
    linear-gradient(to top, var(--edge) 1px, transparent 0) top / 100% 24px round;
}

.is-unfinished { --edge: #a79e8c }
.is-unfinished::before { border: 1.5px dashed var(--faint-ink) }
.is-unfinished b::after { content: "?" }
.is-over_limit::before, .is-barred::before { border: 2px solid var(--red) }
.is-barred .sales { text-decoration: line-through }

/* This keeps the label clear of a note's pin. */
:is(.is-over_limit, .is-barred, .is-waiting) .label { --most: 72cqh; top: 10cqh }

.label {
  --most: 85cqh;
  --sales-height: 0.85rem;

  /* The height that's left for the name, and the size of type at which two lines fit in it. */
  --room: calc(var(--most) - 2px - var(--sales-height));
  --fit: max(0.65rem, var(--room) / 2.75);
  position: relative;
  display: grid;
  max-width: 90cqw;
  max-height: var(--most);
  overflow: hidden;
  padding: 0 0.45em 0.1em;
  border: 1px solid var(--edge);
  background: var(--white);
  color: var(--ink);
  font: min(clamp(0.72rem, 11cqw, 1.25rem), var(--fit)) / 1.25 var(--serif);
  text-align: center;
  white-space: normal;
}

@media screen {
  .crate:is(:hover, [aria-current="true"]) .label { background: var(--ink); color: var(--white) }
}

/* A name shows as many whole lines as there's room for. tan(atan2()) divides one length by another. */
.label b {
  display: -webkit-box;
  -webkit-box-orient: vertical;
  -webkit-line-clamp: max(1, round(down, tan(atan2(var(--room) - 0.2em, 1.25em)), 1));
  overflow: hidden;
  padding-top: 0.1em;
  overflow-wrap: normal;
  text-overflow: ellipsis;
}

.sales { font: 0.7rem / var(--sales-height) var(--font-sans) }

/* A crate that's too small for its label still has its tooltip. */
@container (height < 3.2rem) or (width < 3.2rem) {
  .label { --sales-height: 0px }
  .sales { font-size: 0 }
}

/* On a low or a wide crate, only one line has to fit. */
@container (height < 2.4rem) or (aspect-ratio > 3) {
  .label { --fit: var(--room) / 1.45 }
}

@container (height < 2.4rem) {
  .label { white-space: nowrap }
}

@container (height < 1.4rem) or (width < 2.4rem) {
  .label { opacity: 0 }
}

@media (prefers-reduced-motion: no-preference) {
  .crate { transition: left 0.4s, top 0.4s, width 0.4s, height 0.4s }
}

@media (max-width: 38rem) {
  .scene { grid-template: "awning" "bay" "counter" "notes" / minmax(0, 1fr) }
}

@media print {
  /* If Chromium splits the pile between sheets, the crates' container queries make it print every
     sheet blank. This has it laid out as one piece. */
  .bay { contain: size layout }

  .crowded { grid-template: "awning" "bay" "counter" "notes" / minmax(0, 1fr) }
}
