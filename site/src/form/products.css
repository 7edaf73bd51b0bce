.farm { width: 100%; max-width: none; font: 700 1.2rem var(--serif) }
.products { --row-background: var(--paper); border-radius: 0; border-inline: 0 }
.products :global(:is(td, th)) { height: auto; padding: 0.15rem 0.25rem }

.name, .amount { min-height: 2rem; padding: 0.1rem 0.4rem; border-color: var(--hairline); box-shadow: none }
.name { width: 100%; min-width: 5.5rem; font: 700 1.05rem var(--serif); text-overflow: ellipsis }
.amount { width: 5.5rem; min-width: 0; text-align: right }
.total { font: italic 1.05rem var(--serif) }
