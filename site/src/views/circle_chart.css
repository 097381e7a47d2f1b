.web { width: 100%; max-width: 31rem; margin: 0 auto; overflow: visible }
.web text { fill: var(--ink); font-size: 11.5px; font-weight: 600; text-anchor: middle }

.node { color: var(--night); opacity: 0.45; transition: opacity 0.3s }
.node.lit { opacity: 1 }
.node :global(svg) { width: 24px; height: 24px }

.arrow { color: #59618c; cursor: pointer; transition: color 0.3s }
.arrow:hover { color: var(--ink) }
.arrow.lit { color: var(--ahead) }
.arrow path { fill: currentColor }
.arrow text { stroke: var(--panel); stroke-width: 7px; stroke-linejoin: round; paint-order: stroke }
.reach { stroke: transparent; stroke-width: 14px }
.shaft { stroke: currentColor; stroke-width: 1.5px }
.lit .shaft { stroke-width: 3.5px; stroke-dasharray: 11 4; animation: flow 0.9s linear infinite }

@keyframes flow { to { stroke-dashoffset: -15 } }

.circle-list { display: flex; flex-wrap: wrap; gap: 0.4rem; justify-content: center; --emblem-size: 1.35rem }

.circle-list button {
  gap: 1px;
  padding: 0.3rem 0.5rem;
  border: 1px solid var(--rule);
  background: var(--well);
  box-shadow: none;
  color: var(--dim);
}

.circle-list button:hover { border-color: var(--dim) }
.circle-list button[aria-pressed="true"] { border-color: var(--ahead); color: var(--ahead) }

.spelled-out { text-align: center }
