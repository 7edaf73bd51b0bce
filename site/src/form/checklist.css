header { display: flex; align-items: center; justify-content: space-between; margin-bottom: 0.7rem }
h2 { outline: 0; font: 700 1.8rem / 1.2 var(--serif) }
.caution { margin-bottom: 0.7rem; padding: 0.6rem 0.8rem; background: #f5e4bb; font-size: 0.88rem }
.farm-name { display: none; font: 700 1.4rem / 1.3 var(--serif) }
.tally { font: 700 1.05rem / 1.3 var(--serif) }
.papers { margin: 0 0 1.2rem; padding: 0; list-style: none }

.paper {
  position: relative;
  display: grid;
  grid-template-columns: minmax(0, 1fr) auto;
  align-items: start;
  margin: 0;
  padding: 0.7rem 0 0.8rem 1.8rem;
  border-bottom: 1px solid var(--hairline);
  break-inside: avoid;
  counter-increment: paper;
}

.paper::before {
  content: counter(paper);
  position: absolute;
  top: 0.7rem;
  left: 0;
  color: var(--green);
  font: 700 1.4rem / 1.1 var(--serif);
}

.paper h3 { font: 700 1.2rem / 1.3 var(--serif) }
.detail { font: 1rem / 1.3 var(--serif) }
.detail, .reason { grid-column: 1 / -1 }

/* The padding gives a finger more to hit, and the margin keeps it from taking up room. */
.paper label { align-items: center; margin-block: -0.6rem; padding: 0.7rem 0 0.7rem 0.8rem; cursor: pointer }

.reason {
  display: block;
  width: 100%;
  margin-top: 0.45rem;
  padding-left: 0.6rem;
  border-left: 2px solid var(--hairline);
  border-radius: 0;
  color: var(--faint-ink);
  font-size: 0.82rem;
  text-align: left;
  white-space: normal;
}

.reason:hover { border-color: var(--green) }
.reason b { color: var(--green); text-decoration: underline 1px; text-underline-offset: 2px }
.reason i { display: block }
.reason:has(.owed) { border-color: var(--red) }
.owed { color: var(--red) }

.standings {
  display: grid;
  grid-template-columns: auto minmax(0, 1fr);
  align-items: baseline;
  gap: 0.4rem 0.8rem;
  margin: 0.6rem 0 0;
  break-inside: avoid;
}

dt { font-size: inherit }
dd { margin: 0; font: 1.05rem / 1.3 var(--serif) }

/* On paper, each box takes its number's place. Its tick is drawn with borders, since a printer may
   leave out backgrounds. */
@media print {
  header button, .link, .paper::before, .paper label span { display: none }
  header, h3, .list-head { break-after: avoid }
  .list-head { break-inside: avoid }
  .farm-name { display: block }
  .paper { display: block }
  .paper label { position: absolute; top: 0.95rem; left: 0; margin: 0; padding: 0 }

  .paper input {
    appearance: none;
    position: relative;
    width: 1rem;
    height: 1rem;
    margin: 0;
    border: 1.5px solid var(--ink);
    border-radius: 0;
    outline: 0;
    background: none;
    box-shadow: none;
    transition: none;
  }

  .paper input:checked::after {
    content: "";
    position: absolute;
    inset: 5% 30% 22%;
    border: solid var(--ink);
    border-width: 0 2px 2px 0;
    rotate: 45deg;
  }
}
