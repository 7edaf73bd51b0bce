footer { padding-top: 0.7rem; border-top: 2px solid var(--ink) }

ol {
  display: grid;
  grid-template-columns: repeat(auto-fit, minmax(12.5rem, 1fr));
  gap: 1rem 2rem;
  margin-block: 0.7rem 1.5rem;
  padding: 0;
  list-style: none;
}

h3 { font: 700 1.15rem / 1.4 var(--serif) }
p { font: 1rem / 1.35 var(--serif) }
small { color: var(--faint-ink) }

@media print {
  footer { break-inside: avoid }
}
