.verdicts { display: grid; grid-template-columns: repeat(3, 1fr); gap: 0.5rem; width: 100% }
.verdicts .choice { min-height: 3.25rem; padding-inline: 0.25rem; font-weight: 600; text-align: center }
.signs { display: flex; flex-wrap: wrap; gap: 0.4rem }
.signs .choice { border-radius: 2rem; font-size: 0.9rem; font-weight: 400 }
