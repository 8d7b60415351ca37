main {
  display: flex;
  flex-direction: column;
  gap: clamp(0.75rem, 2.5vmin, 2rem);
  max-width: 72rem;
  min-height: 100dvh;
  margin-inline: auto;
  padding: clamp(0.9rem, 3vmin, 2rem);

  /* A long press or a double tap shouldn't select text or zoom. */
  user-select: none;
  touch-action: manipulation;
}
