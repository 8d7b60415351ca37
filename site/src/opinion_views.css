.opinion {
  display: inline-flex;
  gap: 0.4em;
  align-items: center;
  padding: 0.25em 0.75em;
  border-radius: 2em;
  background: var(--tint);
  color: var(--ink);
  font-weight: 700;
  white-space: nowrap;
}

.tally { display: flex; gap: 2px; width: 100%; min-width: 5rem; height: 0.5rem; print-color-adjust: exact }
.part { border-radius: 1rem; background: var(--fill) }
