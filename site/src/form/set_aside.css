.set-aside { margin: 0.6rem 0 0 1.4rem; padding: 0.7rem 1rem; border: 1px dashed #a79e8c; color: var(--faint-ink) }
p { margin-block: 0.3rem; font-size: 0.85rem }
s { margin-inline: 0.2rem; font: 1.05rem / 1.4 var(--serif) }
