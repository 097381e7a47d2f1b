.matrix {
  display: grid;
  flex: 1;
  grid-template-columns: auto repeat(8, minmax(0, 1fr));
  grid-template-rows: auto repeat(8, minmax(3.1rem, 1fr));
  gap: 4px;
}

[role="row"] { display: contents }
[role="columnheader"], [role="rowheader"] { display: flex; align-items: center; --emblem-size: 1.6rem }
[role="columnheader"] { flex-direction: column; gap: 0.25rem; font-size: 0.72rem; color: var(--dim) }
[role="rowheader"] { gap: 0.5rem; padding-right: 0.4rem; font-size: 0.875rem; font-weight: 600 }

.cell {
  --tone: var(--ahead);
  position: relative;
  width: 100%;
  height: 100%;
  min-height: 0;
  padding: 0;
  border: 2px solid transparent;
  background: color-mix(in srgb, var(--tone) var(--heat), var(--well));
  box-shadow: none;
  color: var(--ink);
  font-size: 0.95rem;
  font-weight: 500;
  transition: background-color 0.35s, border-color 0.35s;
}

.cell.negative { --tone: var(--behind) }
.cell:hover { filter: brightness(1.25) }
.cell > :global(svg) { position: absolute; top: 2px; right: 2px; width: 0.8rem; height: 0.8rem }
[aria-selected="true"] .cell { outline: 2px solid white; outline-offset: 1px }
[role="gridcell"] .cell:focus-visible { z-index: 1; outline: 4px solid var(--ring); outline-offset: 1px; scale: 1.1 }

.cell.mirror { background: none; color: #7d84a6 }
.cell.counter, .swatch.counter { border-color: var(--ahead); font-weight: 700 }
.cell.unproven, .swatch.unproven { border: 2px dotted var(--ink) }
.cell.carried, .swatch.carried { border: 2px dashed var(--singled-out) }
.carried > :global(svg) { color: var(--singled-out) }

.home-mark { display: grid; place-items: center; width: 0.95rem; height: 0.95rem; border-radius: 3px; background: var(--home); color: var(--night) }
.home-mark :global(svg) { width: 78%; height: 78%; stroke-width: 2.6 }
.cell .home-mark { position: absolute; top: 1px; left: 1px }

.cell.too_few_matches, .swatch.too_few_matches {
  background: repeating-linear-gradient(135deg, #222743 0 2px, transparent 2px 7px);
  color: var(--dim);
}

.key { display: flex; flex-wrap: wrap; gap: 0.4rem 1.2rem; margin: 0; padding: 0; list-style: none }
.key li { display: flex; gap: 0.4rem; align-items: center; margin: 0 }

.swatch {
  display: grid;
  flex: none;
  place-items: center;
  width: 1.4rem;
  height: 1.4rem;
  border: 2px solid var(--rule);
  border-radius: 5px;
  color: var(--ink);
}

.swatch > :global(svg) { width: 0.75rem; height: 0.75rem }

.ramp {
  width: 3.5rem;
  height: 0.6rem;
  border-radius: 3px;
  background: linear-gradient(90deg, var(--behind), var(--well), var(--ahead));
}

@media (max-width: 40rem) {
  .matrix { grid-template-rows: auto repeat(8, 2.5rem); gap: 2px }
  .label { position: absolute; width: 1px; height: 1px; overflow: hidden; clip-path: inset(50%) }
  [role="rowheader"] { padding-right: 0.1rem }
  .cell { font-size: 0.64rem; letter-spacing: -0.03em }
  .cell > :global(svg) { top: 0; right: 0; width: 0.55rem; height: 0.55rem }
  .cell .home-mark { top: 0; left: 0; width: 0.7rem; height: 0.7rem }
}
