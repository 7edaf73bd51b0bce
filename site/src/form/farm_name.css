.farm { width: 100%; max-width: none; font: 700 1.2rem var(--serif) }
