.bar {
  position: relative;
  display: flex;
  height: 1.15rem;
  margin-top: 1.1rem;
  outline: 1px solid var(--ink);
}

.portion { box-shadow: -1px 0 var(--ink); transition: width 0.4s }

.limit {
  position: absolute;
  inset-block: -1.2rem -0.35rem;
  padding-left: 0.35rem;
  border-left: 2px solid var(--red);
  color: var(--red);
  font: 700 0.75rem / 1 var(--font-sans);
}

.shares {
  display: grid;
  grid-template-columns: repeat(auto-fit, minmax(8.25rem, 1fr));
  gap: 0.5rem;
  margin: 0;
  font-size: 0.8rem;
}

dt { display: flex; align-items: center; gap: 0.35rem; color: var(--ink); font-size: inherit }
dd { margin: 0; color: var(--faint-ink) }
b { color: var(--ink); font: 700 1.45rem / 1.2 var(--serif) }
.over b { color: var(--red) }
