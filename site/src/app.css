.page {
  max-width: 88rem;
  margin-inline: auto;
  padding: 0.9rem clamp(1rem, 3vw, 2.5rem) 3rem;
}

header {
  display: flex;
  flex-wrap: wrap;
  align-items: center;
  gap: 0.4rem 1.5rem;
  padding-bottom: 0.7rem;
  border-bottom: 4px double var(--ink);
}

h1 { font: 700 2.7rem / 1 var(--serif); letter-spacing: -0.025em }
header p { display: grid }
header i { font: italic 1.05rem / 1.2 var(--serif) }

main {
  display: grid;
  grid-template-columns: minmax(0, 1fr);
  align-items: start;
  gap: 2.5rem;
  padding-block: 1rem 2.5rem;
}

@media screen and (min-width: 66rem) {
  main { grid-template-columns: minmax(0, 5fr) minmax(36.5rem, 6.5fr) }
}

@media print {
  header .row { display: none }
  main { display: block }
}
