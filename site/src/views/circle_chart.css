.web { width: 100%; max-width: 31rem; margin: 0 auto; overflow: visible }
.web text { fill: var(--ink); font-size: 11.5px; font-weight: 600; text-anchor: middle }

.node { color: var(--night); opacity: 0.45; transition: opacity 0.3s }
.node.lit { opacity: 1 }
.node :global(svg) { width: 24px; height: 24px }

.arrow { color: #59618c; cursor: pointer; transition: color 0.3s }
.arrow:hover { color: var(--ink) }
.arrow.lit { color: var(--ahead) }
.arrow path { fill: currentColor }
.arrow text { stroke: var(--panel); stroke-width: 7px; stroke-linejoin: round; paint-order: stroke }
.reach { stroke: transparent; stroke-width: 14px }
.shaft { stroke: currentColor; stroke-width: 1.5px }
.lit .shaft { stroke-width: 3.5px; stroke-dasharray: 11 4; animation: flow 0.9s linear infinite }

@keyframes flow { to { stroke-dashoffset: -15 } }

.circle-list { display: grid; gap: 0.4rem; --emblem-size: 1.2rem }

.circle-list button {
  flex-wrap: wrap;
  gap: 0.15rem 0.6rem;
  justify-content: space-between;
  height: auto;
  padding: 0.35rem 0.5rem;
  border: 1px solid var(--rule);
  background: var(--well);
  box-shadow: none;
  color: var(--dim);
  font-size: 0.8rem;
  text-align: left;
  white-space: normal;
}

.circle-list button:hover { border-color: var(--dim) }
.circle-list button[aria-pressed="true"] { border-color: var(--ahead); color: var(--ahead) }

.circle-list .more { justify-content: center }

.members, .member { display: flex; gap: 0.2rem 0.1rem; align-items: center }
.members { flex-wrap: wrap }
.member :global(.name) { gap: 0.3em; color: var(--ink) }
.overlap { color: var(--home); font-weight: 400 }
.overlap.clash { color: var(--behind) }

.spelled-out { text-align: center }
