main {
  display: flex;
  flex-direction: column;
  gap: clamp(0.75rem, 2.5vmin, 2rem);
  max-width: 72rem;
  min-height: 100dvh;
  margin-inline: auto;
  padding: clamp(0.9rem, 3vmin, 2rem);

  /* A long press or a double tap shouldn't select text or zoom. */
  user-select: none;
  touch-action: manipulation;
}

/* Notices go above the screen, where they cover nothing. They lie one on top of another, since
   Stet would draw one that was hidden in its own way. */
.notices, .notices > :global(div) { display: grid }
.notices > :global(div), .notices > :global(div > *) { grid-area: 1 / 1; isolation: isolate }
.notices > :global(div > *) {
  display: flex;
  gap: 0.25rem;
  align-items: center;
  justify-content: space-between;
  padding: 0.25rem 0.25rem 0.25rem 0.6rem;
  background: var(--foreground);
  color: var(--background);
  font-size: 0.9rem;
  line-height: 1.15;
}
.notices :global(button) { flex: none; padding: 0.4rem; color: inherit }

/* A question's buttons mustn't move, so there they take the empty corner across from Home. */
.notices:has(+ main :global(:is(.answers, .reasons))) {
  position: absolute;
  top: 0.5rem;
  right: 0.5rem;
  max-width: calc(100% - 9.5rem);
  overflow: auto;
  max-height: 4rem;
  border-radius: var(--radius);
}

@media (orientation: landscape) and (height < 30rem) {
  .notices:has(+ main :global(:is(.answers, .reasons))) { max-width: 7.75rem; max-height: 6rem }
}
