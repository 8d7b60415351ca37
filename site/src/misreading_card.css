p { margin: 0 }
.misreading { display: grid; gap: 1rem; break-inside: avoid }
header { --picture-size: 4rem; display: flex; flex-wrap: nowrap; gap: 1rem; align-items: center; justify-content: start; margin: 0 }
h3 { margin: 0; font-size: 1.3rem }

ol { display: grid; grid-template-columns: repeat(5, minmax(0, 1fr)); gap: 0.5rem; margin: 0; padding: 0; list-style: none }
li { display: grid; grid-template-rows: auto 1fr auto; gap: 0.6rem; margin: 0; padding: 0.75rem; border: 1px solid var(--border); border-radius: var(--radius) }
li > div { display: grid; gap: 0.2rem; align-content: start; justify-items: start }
.misread { background: var(--muted) }
.when { display: flex; flex-wrap: wrap; gap: 0.25rem; align-content: start; align-items: center; justify-content: space-between }

/* The child's answers line up, whichever have a reason under them. */
@media (width >= 52rem) {
  li { grid-row: span 3; grid-template-rows: subgrid }
}

@media (width < 52rem) {
  ol { grid-template-columns: 1fr }
  li { grid-template: auto / 4.6rem 1fr 6.75rem; padding: 0.6rem; font-size: 0.9rem }
}
