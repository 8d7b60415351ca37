h1 { margin: 0 }

/* Every part but the buttons has a fixed height, so that no name or message can move them. */
.subject {
  --picture-size: clamp(4rem, 11vmin, 7rem);
  display: flex;
  gap: clamp(0.75rem, 3vmin, 2rem);
  align-items: center;
  justify-content: center;
  height: calc(var(--picture-size) + 0.5rem);
}
.subject > div { display: grid; gap: 0.2rem; justify-items: start; font-size: clamp(1rem, 2.8vmin, 1.5rem); line-height: 1.2 }
h1 { font: 700 clamp(1rem, 4.5vmin, 2.25rem) / 1.1 var(--font-sans); overflow-wrap: anywhere; outline: 0 }

/* There are always twelve places, however many are filled. */
.reasons {
  display: grid;
  flex: 1 1 0;
  min-height: 12rem;
  grid-template: repeat(3, minmax(0, 1fr)) / repeat(4, minmax(0, 1fr));
  gap: clamp(0.4rem, 2vmin, 1.25rem);
}
.reason-button {
  --reason-size: min(44cqh, 70cqw);
  container-type: size;
  display: flex;
  flex-direction: column;
  gap: 0.15em;
  align-items: center;
  justify-content: center;
  height: auto;
  min-height: 0;
  padding: 0 0.15rem;
  border: 3px solid var(--primary-text);
  border-radius: 1.1rem;
  background: var(--card);
  font-size: clamp(0.75rem, 3.8vmin, 1.5rem);
  font-weight: 700;
  line-height: 1.05;
  text-align: center;
  white-space: normal;
  overflow-wrap: anywhere;
}
.reason-button[aria-pressed=true] { background: var(--primary); color: var(--primary-foreground) }

/* They're only disabled for a moment, and dimming them would flicker. */
button:disabled { opacity: 1 }

footer { display: grid; grid-template: "back status next" 4rem / auto minmax(0, 1fr) auto; gap: 0.5rem; align-items: center }
footer > :global(*) { font-size: clamp(1.1rem, 3.2vmin, 1.6rem); font-weight: 600 }
footer > :global(p) { grid-area: status; margin: 0; line-height: 1.1; text-align: center; overflow-wrap: anywhere }
footer > :global(button) { height: 100%; padding-inline: 1.5em; border-radius: 1.25rem }
.back { grid-area: back }

@media (orientation: portrait) {
  .reasons { min-height: 15rem; grid-template: repeat(4, minmax(0, 1fr)) / repeat(3, minmax(0, 1fr)) }
  footer { grid-template: "status status status" 2.5rem "back . next" 4rem / auto 1fr auto; row-gap: 0.25rem }
}

/* A phone on its side still has to show everything without scrolling. */
@media (orientation: landscape) and (height < 30rem) {
  .subject { height: 5rem; padding-inline: 7.5rem }
  .reasons { min-height: 7.5rem; grid-template: repeat(2, minmax(0, 1fr)) / repeat(6, minmax(0, 1fr)) }
  footer { grid-template-rows: 3rem }
}
