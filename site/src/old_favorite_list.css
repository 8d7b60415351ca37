.old-favorites { display: grid; gap: 0.9rem; padding: clamp(0.75rem, 2vw, 1.25rem); border-radius: 1.5rem; background: var(--muted) }
h2 { display: flex; gap: 0.5rem; align-items: center; margin: 0; font-size: 1.4rem }
.tile { --picture-size: 5rem; border-color: transparent; break-inside: avoid }
.tile b { font-size: 1.1rem }
.said { display: flex; flex-wrap: wrap; gap: 0.2rem 0.5rem; align-items: center }
