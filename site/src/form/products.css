.products { --row-background: var(--paper); margin-inline: 0; padding-inline: 0; border-radius: 0; border-inline: 0 }
.products :global(:is(td, th)) { height: auto; padding: 0.15rem 0.25rem }

/* The name takes whatever room is left, so that the whole row fits on a phone. */
.products :global(table) { width: 100%; min-width: 0; table-layout: fixed }
.products :global(th:nth-child(2)) { width: 5.3rem }
.products :global(th:nth-child(3)) { width: 7.3rem }

.name, .amount {
  width: 100%;
  min-width: 0;
  max-width: none;
  min-height: 2rem;
  padding: 0.1rem 0.3rem;
  border-color: var(--hairline);
  box-shadow: none;
}

.name { font: 700 clamp(0.9rem, 3.5vw, 1.05rem) var(--serif); text-overflow: ellipsis }
.amount { text-align: right }
.total { font: italic 1.05rem var(--serif) }
