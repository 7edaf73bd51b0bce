.source {
  display: flex;
  flex-wrap: wrap;
  align-items: baseline;
  gap: 0 0.9rem;
  margin-bottom: 0.4rem;
  border-bottom: 1px solid var(--ink);
}

h3 { min-width: 0; margin-right: auto; font: 700 1.25rem / 1.3 var(--serif) }
h3::first-letter { text-transform: uppercase }
small { color: var(--faint-ink) }
.link { font-size: 0.8rem }
.editing { margin-bottom: 0.7rem }
