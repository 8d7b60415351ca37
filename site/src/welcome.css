.welcome {
  display: grid;
  grid-template-columns: repeat(auto-fit, minmax(min(100%, 22rem), 1fr));
  gap: 2.5rem;
  align-content: center;
  align-items: center;
  max-width: 66rem;
  min-height: 90dvh;
  margin-inline: auto;
  padding: 1.5rem;
}
.stack { --gap: 1.5rem }
h1 { font-size: clamp(1.8rem, 4vw, 2.6rem); line-height: 1.15 }
p { font-size: 1.1rem; color: var(--muted-foreground) }
a { margin-inline: auto }
.sample { font-size: clamp(0.95rem, 3vw, 1.4rem) }
