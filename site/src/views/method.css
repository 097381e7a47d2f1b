.method { display: grid; grid-template-columns: repeat(auto-fit, minmax(min(100%, 16rem), 1fr)); gap: 1.25rem 2rem; padding: 1rem 1.4rem }
h3 { margin-bottom: 0.3rem; color: var(--ink) }
