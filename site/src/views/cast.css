.emblem {
  display: inline-grid;
  flex: none;
  place-items: center;
  width: var(--emblem-size, 1.6em);
  height: var(--emblem-size, 1.6em);
  border-radius: 30% 12%;
  color: var(--night);
}

.emblem :global(svg) { width: 64%; height: 64%; stroke-width: 2.4 }

.name { display: inline-flex; gap: 0.45em; align-items: center; font-weight: 600 }
