.group p { margin: 0 }
.group { display: grid; gap: 0.9rem; padding: clamp(0.75rem, 2vw, 1.25rem); border-radius: 1.5rem; background: var(--tint) }
.group h2 { display: flex; gap: 0.5rem; align-items: center; margin: 0; font-size: 1.4rem }
.group h2, .group > p { color: var(--ink) }
.tile { --picture-size: 5rem; border-color: transparent; break-inside: avoid }
.tile b { font-size: 1.1rem }

.callout {
  display: flex;
  gap: 0.75rem;
  align-items: center;
  padding: 0.9rem 1.25rem;
  border: 1px solid var(--primary-text);
  border-radius: 1rem;
  color: var(--primary-text);
  text-decoration: none;
}
.callout span { flex: 1; overflow-wrap: anywhere }
