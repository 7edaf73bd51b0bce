.stamp {
  display: inline-block;
  padding: 0.2em 0.5em;
  border: 0.14em solid;
  border-radius: 0.2em;
  color: var(--tone);
  font: 700 0.7em / 1.2 var(--font-sans);
  letter-spacing: 0.08em;
  text-transform: uppercase;
  white-space: nowrap;
}

.is-unfinished { border-style: dashed }
