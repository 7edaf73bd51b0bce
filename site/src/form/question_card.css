.link { justify-self: start; font-size: 0.85rem }
.choices { display: grid; gap: 0.45rem; outline: 0; scroll-margin-block: 9rem 3rem }

.choice {
  position: relative;
  display: grid;
  justify-content: start;
  gap: 0;
  padding: 0.55rem 0.8rem 0.55rem 2.4rem;
  border: 1px solid var(--hairline);
  text-align: left;
  white-space: normal;
}

.choice::before {
  content: "";
  position: absolute;
  inset: 0.75rem auto auto 0.8rem;
  width: 1rem;
  height: 1rem;
  border: 1.5px solid var(--ink);
  border-radius: 50%;
  box-shadow: inset 0 0 0 2.5px var(--white);
}

.choice:hover, .choice[aria-pressed="true"] { border-color: var(--ink); background: var(--paper) }
.choice[aria-pressed="true"]::before { background: var(--ink) }
.choice small { color: var(--faint-ink); font-size: 0.82rem }
