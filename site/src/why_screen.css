h2 { --reason-size: 2.25rem; display: flex; gap: 0.6rem; align-items: center; overflow-wrap: anywhere }
h2 small { flex: none; font: 400 1rem var(--font-sans) }

/* The figures line up from one reason to the next. */
.counted :global(:is(th, td):first-child) { width: 55%; white-space: normal; overflow-wrap: anywhere }
