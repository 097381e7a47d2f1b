.ladder { display: grid; grid-template-columns: minmax(0, 1fr); gap: 0.5rem; align-content: start; --row-background: var(--panel) }
.ladder :global(td), .ladder :global(th) { padding-block: 0.25rem; background: var(--panel); white-space: nowrap }

.link { color: var(--ink); font-weight: 600 }
.link[aria-pressed="true"] { background: none; color: var(--lone) }
.toggle[aria-pressed="true"] { background: var(--lone); color: var(--night) }
