form { display: grid; grid-template-columns: minmax(0, 1fr) auto; gap: 0.5rem }
form :global(input) { width: 100%; scroll-margin-block: 9rem 5rem }
.known { color: var(--faint-ink) }
