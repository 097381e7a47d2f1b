.filters {
  position: sticky;
  z-index: 5;
  top: 0;
  display: flex;
  flex-wrap: wrap;
  gap: 0.5rem 0.9rem;
  align-items: center;
  padding: 0.55rem 0.9rem;
  border: 1px solid var(--rule);
  border-radius: 12px;
  background: #0e1120;
  box-shadow: 0 8px 24px #0008;
}

.groups { display: contents }
.group, .summary { display: flex; gap: 0.5rem; align-items: center }
.summary { margin-left: auto }
.chosen { display: none }
.count { font-weight: 600; white-space: nowrap }

.updates { position: relative; --button-width: 2.75rem; --hint-height: 0.85rem; padding-top: calc(var(--hint-height) + 1.5rem) }
.updates .choices button { width: var(--button-width); padding: 0 }
.updates .choices button:first-child { width: 3.6rem }

.run, .run-hint { position: absolute; right: 3px; width: calc(4 * var(--button-width) + 6px) }
.run-hint { top: 0; color: var(--dim); font-size: 0.72rem; line-height: var(--hint-height); text-align: center; white-space: nowrap }

/* A handle is half as wide as a button, so the two of them span just the updates in the run. */
.run {
  --thumb-width: calc(var(--button-width) / 2);
  --ring: #8f9aff;
  --input: var(--rule);
  top: var(--hint-height);
}

.run :global(input::-webkit-slider-thumb) { width: var(--thumb-width); border-radius: 5px }
.run :global(input::-moz-range-thumb) { width: var(--thumb-width); border-radius: 5px }

.benched { border: 0; background: var(--singled-out); color: var(--night); font-weight: 600 }

/* Titles go above their choices, which leaves room in the row for a benched player. */
@media (width > 40rem) {
  .filters { gap: 0.4rem 0.9rem; align-items: end; padding-block: 0.4rem }
  .group { flex-direction: column; gap: 0.1rem; align-items: start }
  .updates { padding-top: calc(var(--hint-height) + 0.3rem) }
  .summary { min-height: 2.4rem }
}

/* On a phone, upright or sideways, the choices scroll away with the page. Only the summary stays on
   screen, so it says what's chosen, and leads back to them. */
@media (max-width: 40rem), (max-height: 30rem) and (pointer: coarse) {
  .filters { display: contents }

  .groups, .summary { padding: 0.4rem 0.6rem; border: 1px solid var(--rule); border-radius: 12px; background: #0e1120 }
  .groups { display: flex; flex-wrap: wrap; gap: 0.4rem 0.9rem; align-items: end; outline: none }

  .summary {
    position: sticky;
    z-index: 5;
    top: 0;
    flex-wrap: wrap;
    gap: 0.1rem 0.5rem;
    margin: -0.45rem 0 0;
    padding-block: 0.2rem;
    box-shadow: 0 8px 24px #0008;
    font-size: 0.8rem;
  }

  .summary button { padding-inline: 0.35rem }
  .chosen { display: inline-flex }
  .count { margin-left: auto }
}

/* On a narrow screen the choices take a row each. */
@media (max-width: 40rem) {
  .groups { display: grid; gap: 0.3rem }
  .group { gap: 0; justify-content: space-between }
  .eyebrow { font-size: 0.66rem; letter-spacing: 0.05em }
  .choices { width: calc(100% - 3.4rem) }
  .choices button { flex: auto; padding: 0; font-size: 0.8rem }

  .updates { --button-width: calc((100vw - 6.8rem) / 5) }
  .updates .choices button { flex: none }
  .updates .choices button:first-child { flex: auto; width: auto }
}
