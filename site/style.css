@import "stet/look";

/* The colors are soft and nothing moves, for people who are easily overloaded. */
@palette { color: #3f5f8f; gray: warm }

:root {
  --radius: 0.75rem;
  --font-size: 1rem;
  --font-heading: Charter, "Iowan Old Style", Georgia, serif;
}

.wordmark {
  display: inline-flex;
  align-items: center;
  gap: 0.5rem;
  font: 700 1.15rem var(--font-heading);
  color: var(--primary-text);
  text-decoration: none;
}
.field-pair { display: grid; grid-template-columns: repeat(auto-fit, minmax(12rem, 1fr)); gap: 1rem; align-items: start }
.dead-end { display: grid; gap: 1.5rem; justify-items: center; padding: 20vh 1.5rem; text-align: center }

/* Signing in */
.sign-in { width: 100%; max-width: 24rem; margin-inline: auto }
.signed-out { visibility: hidden }
.sign-in-again { width: 26rem; border: 0; background: none; box-shadow: none }
.sign-in-again[open] { display: grid; gap: 1rem }
.sign-in-again > .row { order: -1 }
.sign-in-again::backdrop { background: var(--background) }
fieldset[name=code] { display: contents }
