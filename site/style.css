@import "stet/look";

/* The colors are soft and nothing moves, for people who are easily overloaded. */
@palette { color: #3f5f8f; gray: warm }

:root {
  --radius: 0.75rem;
  --font-size: 1rem;
  --font-heading: Charter, "Iowan Old Style", Georgia, serif;
}

/* The child's three answers. "No more" isn't an alarm's red, since it's as good as the others. */
.again { --tint: light-dark(#dcf0e1, #1c3526); --ink: light-dark(#1d5c37, #a3dfb7); --fill: #4f9d6e }
.not_sure { --tint: light-dark(#fbf0cd, #3a3116); --ink: light-dark(#6d5207, #eed486); --fill: #e0b73e }
.no_more { --tint: light-dark(#f9e0dd, #432523); --ink: light-dark(#8f322b, #f4b3ab); --fill: #cf6a5f }

.wordmark {
  display: inline-flex;
  align-items: center;
  gap: 0.5rem;
  font: 700 1.15rem var(--font-heading);
  color: var(--primary-text);
  text-decoration: none;
}
.flow section { border-color: var(--border) }
main.narrow { max-width: 36rem }
form.card { max-width: none }
.eyebrow {
  margin: 0;
  font: 600 0.72rem var(--font-sans);
  letter-spacing: 0.06em;
  text-transform: uppercase;
  color: var(--muted-foreground);
}
.field-pair { display: grid; grid-template-columns: repeat(auto-fit, minmax(12rem, 1fr)); gap: 1rem; align-items: start }
.dead-end { display: grid; gap: 1.5rem; justify-items: center; padding: 20vh 1.5rem; text-align: center }

dialog.roomy { width: 40rem }

/* A grid of activities, each with its picture beside its words. */
.tiles {
  display: grid;
  grid-template-columns: repeat(auto-fill, minmax(min(100%, 17rem), 1fr));
  gap: 0.75rem;
  padding: 0;
  list-style: none;
}
.tile {
  --picture-size: 3.75rem;
  position: relative;
  display: flex;
  gap: 0.9rem;
  align-items: center;
  margin: 0;
  padding: 0.75rem;
  border: 1px solid var(--border);
  border-radius: 1rem;
  background: var(--card);
}
.tile > div { display: grid; flex: 1; gap: 0.2rem; justify-items: start; min-width: 0; overflow-wrap: anywhere }
.tile a { color: inherit; text-decoration: none }
.tile a::after { content: ""; position: absolute; inset: 0 }
.tile > button { position: relative }
.tile:has(a:hover) { border-color: var(--primary-text) }

/* A label that stands in for its radio button or checkbox, which covers it unseen. */
.choice {
  position: relative;
  display: flex;
  gap: 0.4rem;
  align-items: center;
  justify-content: center;
  padding: 0.5rem 0.8rem;
  border: 1px solid var(--border);
  border-radius: var(--radius);
}
.choice input { position: absolute; inset: 0; width: 100%; height: 100%; margin: 0; opacity: 0; cursor: pointer }
.choice:has(:checked) {
  border-color: var(--primary-text);
  background: color-mix(in srgb, var(--primary) 12%, transparent);
  box-shadow: inset 0 0 0 1px var(--primary-text);
}
.choice:has(:focus-visible) { outline: 2px solid var(--ring); outline-offset: 2px }

/* Signing in */
.sign-in { width: 100%; max-width: 24rem; margin-inline: auto }
.signed-out { visibility: hidden }
.sign-in-again { width: 26rem; border: 0; background: none; box-shadow: none }
.sign-in-again[open] { display: grid; gap: 1rem }
.sign-in-again > .row { order: -1 }
.sign-in-again::backdrop { background: var(--background) }
fieldset[name=code] { display: contents }
