.answers { display: grid; grid-template-columns: repeat(auto-fill, minmax(min(100%, 20rem), 1fr)); gap: 0.6rem }

.answer {
  display: grid;
  grid-template-columns: 1fr auto;
  gap: 0.2rem;
  align-content: start;
  padding: 0.8rem 0.9rem;
  border: 1px solid transparent;
  border-radius: 8px;
  background: var(--well);
  text-align: left;
}

.answer:hover { border-color: var(--dim) }
.answer strong { font: 700 1.15rem var(--font-heading) }

.mark { display: flex; gap: 0.25rem; align-items: center; font-size: 0.8rem; font-weight: 600 }
.story { grid-column: 1 / -1 }
.go { color: var(--ink); white-space: nowrap }
