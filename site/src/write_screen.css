.writing { display: grid; grid-template-columns: repeat(auto-fit, minmax(min(100%, 24rem), 1fr)); gap: 2rem; align-items: start }
textarea { min-height: 20rem; max-height: none; font: 1.1rem / 1.55 var(--font-letter) }
