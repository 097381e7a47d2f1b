.ladder { display: grid; grid-template-columns: minmax(0, 1fr); gap: 0.5rem; align-content: start; --row-background: var(--panel) }
.ladder :global(td), .ladder :global(th) { padding-block: 0.25rem; background: var(--panel); white-space: nowrap }

.link { color: var(--ink); font-weight: 600 }
.link[aria-pressed="true"] { background: none; color: var(--singled-out) }
.toggle[aria-pressed="true"] { background: var(--singled-out); color: var(--night) }

@media (max-width: 40rem) {
  .ladder :global(td), .ladder :global(th) { padding-inline: 0.3rem; font-size: 0.8rem }
  .ladder :global(:is(td, th):nth-child(5)) { display: none }
  .ladder :global(.name-text) { position: absolute; width: 1px; overflow: hidden; clip-path: inset(50%) }
}
