p { margin: 0 }
.entry {
  display: grid;
  grid-template-columns: minmax(0, 4fr) minmax(0, 3fr) minmax(0, 5fr);
  border: 1px solid var(--border);
  border-radius: 1rem;
  background: var(--card);
  overflow-wrap: anywhere;
}
.entry > div { margin: 0; padding: 0.9rem 1rem }
.entry > div + div { border-inline-start: 1px solid var(--border) }

.subject { --picture-size: 3.5rem; display: flex; gap: 0.9rem; align-items: center; align-self: start }
.subject > div { flex: 1 }
.subject button { color: var(--muted-foreground) }
h3 { margin: 0; font-size: 1.2rem }

.child-side, .adults-side { display: grid; gap: 0.5rem; align-content: start; justify-items: start }
.adult { display: flex; gap: 0.6rem; align-items: start }
.adult .row { --gap: 0.4rem }
.reply, .detail { color: var(--muted-foreground) }
.detail, .link { font-size: 0.875rem }

@media (width < 48rem) {
  .entry { grid-template-columns: minmax(0, 1fr) }
  .entry > div + div { border-inline-start: 0; border-top: 1px solid var(--border) }
}
