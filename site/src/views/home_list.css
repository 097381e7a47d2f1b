h3.eyebrow { padding-bottom: 0.25rem; border-bottom: 1px solid var(--rule); font-family: inherit }

.home {
  display: grid;
  grid-template-columns: 11.5rem minmax(0, 1fr) 8.4rem 9rem;
  gap: 0 0.5rem;
  align-items: center;
  width: 100%;
  padding: 0.35rem;
  border-radius: 6px;
  color: var(--dim);
  text-align: left;
}

.home:hover { background: var(--well) }
.home :global(strong), .pairing { color: var(--ink) }
.pairing { display: flex; gap: 0.5rem; align-items: center; white-space: nowrap }
.part, .inside, .outside { font-size: 0.82rem }
.inside, .outside { text-align: right; white-space: nowrap }
.inside :global(strong) { color: var(--ahead) }

.nothing { margin: auto; padding: 2rem 0; color: var(--dim) }

@media (max-width: 46rem), (66rem < width <= 79rem) {
  .home { grid-template-columns: minmax(0, 1fr) auto; grid-template-areas: "pairing inside" "part outside" }
  .pairing { grid-area: pairing }
  .part { grid-area: part }
  .inside { grid-area: inside }
  .outside { grid-area: outside }
}

@media (max-width: 40rem) {
  .home { padding-inline: 0; font-size: 0.8rem }
  .part, .inside, .outside { font-size: 0.75rem }
}
