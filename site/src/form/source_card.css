.segmented { justify-self: start }
.fields { display: grid; grid-template-columns: minmax(0, 1fr) 5.5rem; gap: 0.5rem }
.fields :global(input) { width: 100%; min-width: 0; scroll-margin-block: 9rem }
.link { font-size: 0.85rem }
small { color: var(--faint-ink) }
