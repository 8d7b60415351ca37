.symbols { display: grid; grid-template-columns: repeat(auto-fill, minmax(2.75rem, 1fr)); gap: 0.25rem; width: 100% }
.symbols .choice { aspect-ratio: 1; padding: 0; font-size: 1.5rem }
