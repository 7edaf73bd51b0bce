figure {
  display: grid;
  grid-template-columns: minmax(0, 1fr);
  gap: 0.7rem;
  margin: 0;
  break-inside: avoid;
}

.headline {
  margin-bottom: 0.2rem;
  font: 700 clamp(1.7rem, 2.7vw, 2.3rem) / 1.1 var(--serif);
  letter-spacing: -0.015em;
}

.summary { max-width: none; font-size: 1.02rem }
small { color: var(--faint-ink); font-size: 0.72rem }

@media screen and (min-width: 66rem) {
  figure {
    position: sticky;
    top: 1rem;
    padding-left: 2rem;
    margin-left: -0.5rem;
    border-left: 1px solid var(--hairline);
  }
}

@media print {
  figure { margin-top: 2rem }
}
