p { margin: 0 }
header { display: flex; flex-wrap: wrap; gap: 1rem; align-items: center; justify-content: space-between }
h1 { font: 700 clamp(1.8rem, 6vmin, 2.75rem) var(--font-sans) }
h2 { display: flex; gap: 0.5rem; align-items: center; margin-block: 0.5rem 1rem; font: 700 1.4rem var(--font-sans) }
a { color: inherit; text-decoration: none }
small { display: block; font-size: 1.1rem; color: var(--muted-foreground) }

.start {
  --picture-size: clamp(5.5rem, 18vmin, 9rem);
  display: flex;
  flex-wrap: wrap;
  gap: 1.25rem;
  align-items: center;
  padding: 1.25rem;
  border: 4px solid var(--primary);
  border-radius: 2rem;
  background: var(--card);
  font-size: clamp(1.5rem, 5vmin, 2.5rem);
  line-height: 1.2;
}
.start span:has(b) { flex: 99 1 8rem }
.go {
  display: flex;
  flex: 1 0 auto;
  gap: 0.4em;
  align-items: center;
  justify-content: center;
  padding: 0.6em 1.1em;
  border-radius: 1.25rem;
  background: var(--primary);
  color: var(--primary-foreground);
  font-weight: 700;
}
.resting { max-width: none; padding: 2rem; border-radius: 2rem; background: var(--muted); font-size: 1.5rem; text-align: center }

.shelf { --picture-size: 6.5rem; display: grid; grid-template-columns: repeat(auto-fill, minmax(9.5rem, 1fr)); gap: 1rem }
.shelf a {
  display: grid;
  gap: 0.5rem;
  align-content: start;
  justify-items: center;
  padding: 1rem 0.5rem;
  border: 2px solid var(--border);
  border-radius: 1.5rem;
  background: var(--card);
  font-size: 1.2rem;
  line-height: 1.2;
  text-align: center;
  overflow-wrap: anywhere;
}
.answered h2 { color: var(--ink) }
.answered a { border-color: var(--fill) }

.grown-ups { align-self: end; margin-top: auto; font-size: 0.9rem; color: var(--muted-foreground) }
.voice { min-height: 3rem; font-size: 1.1rem }
