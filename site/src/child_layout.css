main {
  display: flex;
  flex-direction: column;
  gap: clamp(0.75rem, 2.5vmin, 2rem);
  max-width: 72rem;
  min-height: 100dvh;
  margin-inline: auto;
  padding: clamp(0.9rem, 3vmin, 2rem);

  /* A long press or a double tap shouldn't select text or zoom. */
  user-select: none;
  touch-action: manipulation;
}

/* Stet would put these at the foot of the screen, over No more. Here they're beside Home. */
.notices { position: fixed; inset: 0.5rem 0.5rem auto 9.5rem; z-index: 1 }
.notices > :global(div) {
  padding: 0.4rem 0.75rem;
  border-radius: var(--radius);
  background: var(--foreground);
  color: var(--background);
}
