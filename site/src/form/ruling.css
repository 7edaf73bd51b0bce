.ruling {
  padding: 0.8rem 1rem 1rem;
  border: 1px solid var(--hairline);
  border-top: 3px solid var(--tone);
  outline: 0;
  background: var(--white);
  scroll-margin: 2rem;
}

.ruling h3 { color: var(--tone); font: 700 1.4rem / 1.3 var(--serif) }
.ruling p { font: 1.05rem / 1.35 var(--serif) }
.row { margin-top: 0.8rem }
.row :global(button) { max-width: 100%; white-space: normal; overflow-wrap: anywhere }
