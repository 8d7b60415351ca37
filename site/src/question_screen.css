h1, p { margin: 0 }
.home { align-self: start; min-height: 3rem; font-size: 1.1rem }

.subject {
  --picture-size: clamp(7rem, 26vmin, 14rem);
  display: flex;
  gap: clamp(1rem, 4vmin, 2.5rem);
  align-items: center;
  justify-content: center;
}
h1 { font: 700 clamp(1.8rem, 7.5vmin, 4rem) / 1.1 var(--font-sans); overflow-wrap: anywhere }
.day { font-size: clamp(1.1rem, 3.5vmin, 1.75rem); color: var(--muted-foreground) }

.answers {
  display: grid;
  flex: 1;
  grid-auto-columns: 1fr;
  grid-auto-rows: 1fr;
  grid-auto-flow: column;
  gap: clamp(1rem, 3.5vmin, 2rem);
}
.answer {
  display: flex;
  flex-direction: column;
  gap: 0.5em;
  align-items: center;
  justify-content: center;
  height: auto;
  min-height: 5rem;
  border: 4px solid var(--ink);
  border-radius: 2rem;
  background: var(--tint);
  color: var(--ink);
  font-size: clamp(2rem, 6.5vmin, 3.25rem);
  font-weight: 700;
}
.answer :global(svg) { width: 1.9em; height: 1.9em }
.answer[aria-pressed=true] { background: var(--ink); color: var(--background) }

/* They're only disabled for a moment, and dimming them would flicker. */
button:disabled { opacity: 1 }

/* Skip and Next have their own corners, so that tapping one twice can't press the other. */
footer { display: grid; grid-template: "skip status next" 4rem / 1fr auto 1fr; gap: 0.5rem; align-items: center }
footer button { height: 100%; padding-inline: 1.5em; border-radius: 1.25rem }
footer > :global(*) { font-size: clamp(1.1rem, 3.2vmin, 1.6rem); font-weight: 600 }
footer > :global(p) { grid-area: status; margin: 0; text-align: center }
.skip, .why { grid-area: skip; justify-self: start }
.next { grid-area: next; justify-self: end }

/* A narrow phone has to fit Say why beside the message and Next. */
@media (width < 30rem) {
  footer .why, footer .next { padding-inline: 0.6em }
  .why { flex-direction: column; gap: 0 }
}

@media (orientation: portrait) {
  .answers { grid-auto-flow: row }
  .answer { flex-direction: row }
}

/* A phone on its side still has to show everything without scrolling. */
@media (orientation: landscape) and (height < 30rem) {
  .home { position: absolute }
  .subject { --picture-size: 5rem; padding-inline: 7.5rem }
  .answer { gap: 0.2em; font-size: 1.6rem }
  footer { grid-template-rows: 3rem }
}
