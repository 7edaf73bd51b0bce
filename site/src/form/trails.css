.lede { margin-bottom: 0.6rem; font-style: italic }

.picker { display: flex; flex-wrap: wrap; gap: 0.35rem; overflow: visible; border: 0; box-shadow: none }

.picker :global([role="tab"]) {
  gap: 0.4rem;
  max-width: 100%;
  min-height: 1.9rem;
  margin: 0;
  padding: 0.1rem 0.55rem;
  border: 1px solid var(--hairline);
  background: var(--white);
  box-shadow: none;
  color: var(--ink);
  font-size: 0.82rem;
  white-space: normal;
  overflow-wrap: anywhere;
}

.picker :global([aria-selected="true"]) { border-color: var(--ink); background: var(--ink); color: var(--white) }

header { display: flex; flex-wrap: wrap; align-items: baseline; gap: 0.2rem 0.7rem; margin-top: 1.1rem }
header > span { margin-right: auto; color: var(--faint-ink) }
h2 { min-width: 0; font: 700 1.8rem / 1.2 var(--serif) }

/* The trail is a line down the left, with a stop on it for each question. */
.trail { margin: 0.7rem 0 0; padding: 0; list-style: none }
li { position: relative; margin: 0; padding: 0 0 0.55rem 1.4rem }
li::before, li::after { content: ""; position: absolute }
li::before { inset: 0.7rem auto -0.7rem 4px; border-left: 2px solid var(--ink) }
li:last-child::before { content: none }

li::after {
  inset: 0.45rem auto auto 0;
  box-sizing: border-box;
  width: 10px;
  height: 10px;
  border: 2px solid var(--ink);
  border-radius: 50%;
  background: var(--ink);
}

li.last::after { scale: 1.4; border-color: var(--tone); background: var(--tone) }
li.is-unfinished::after, li.offer::after { background: var(--paper) }

.answered { display: flex; align-items: baseline; justify-content: space-between; gap: 1rem }
.answered p { min-width: 0 }
.answered button { flex: none; font-size: 0.8rem }
.asked { margin-right: 0.2rem; color: var(--faint-ink); font-size: 0.85rem }
.answer { display: inline-block; max-width: 100%; font: 700 1.05rem / 1.4 var(--serif) }

.shared {
  display: flex;
  align-items: center;
  gap: 0.35rem;
  width: fit-content;
  margin-bottom: 0.3rem;
  padding: 0.15rem 0.5rem;
  background: #dfe8d3;
  color: var(--green);
  font-size: 0.78rem;
  font-weight: 700;
}
