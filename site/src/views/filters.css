/* The groups of choices are in a row that wraps. Its box is the bar, or on a phone just .groups. */
.filters, .groups {
  flex-wrap: wrap;
  gap: 0.4rem 0.9rem;
  align-items: end;
  border: 1px solid var(--rule);
  border-radius: 12px;
  background: #0e1120;
}

.filters {
  position: sticky;
  z-index: 5;
  top: 0;
  display: flex;
  padding: 0.4rem 0.9rem;
  box-shadow: 0 8px 24px #0008;
}

.groups { display: contents }

/* Titles go above their choices, which leaves room in the row for a benched player. */
.group { display: flex; flex-direction: column; gap: 0.1rem; align-items: start }
.summary { display: flex; gap: 0.5rem; align-items: center; min-height: 2.4rem; margin-left: auto }
.chosen { display: none }
.count { font-weight: 600; white-space: nowrap }

.updates { position: relative; --button-width: 2.75rem; --hint-height: 0.85rem; padding-top: calc(var(--hint-height) + 0.3rem) }
.updates .choices button { width: var(--button-width); padding: 0 }
.updates .choices button:first-child { width: 3.6rem }

.run, .run-hint { position: absolute; right: 3px; width: calc(4 * var(--button-width) + 6px) }
.run-hint { top: 0; color: var(--dim); font-size: 0.72rem; line-height: var(--hint-height); text-align: center; white-space: nowrap }

/* A handle is half as wide as a button, so the two of them span just the updates in the run. */
.run {
  --thumb-width: calc(var(--button-width) / 2);
  --ring: #8f9aff;
  --input: var(--rule);
  top: var(--hint-height);
}

.run :global(input::-webkit-slider-thumb) { width: var(--thumb-width); border-radius: 5px }
.run :global(input::-moz-range-thumb) { width: var(--thumb-width); border-radius: 5px }

.benched { border: 0; background: var(--singled-out); color: var(--night); font-weight: 600 }

/* Whatever is scrolled to has to clear the bar, which is taller at the widths where it wraps. */
:global(:root) { scroll-padding-top: 7rem }

@media (max-width: 79rem) {
  :global(:root) { scroll-padding-top: 12.35rem }
}

/* This is what counts as a phone, upright or sideways. There the choices scroll away with the page.
   Only the summary stays on screen, so it says what's chosen, and leads back to them. */
@media (max-width: 40rem), (max-height: 30rem) and (pointer: coarse) {
  :global(:root) { scroll-padding-top: 7rem }

  .filters { --inset: 0.6rem; display: contents }
  .groups { display: flex; padding: 0.4rem var(--inset); outline: none }

  .summary {
    position: sticky;
    z-index: 5;
    top: 0;
    flex-wrap: wrap;
    gap: 0.1rem 0.5rem;
    margin: -0.45rem 0 0;
    padding: 0.2rem var(--inset);
    border: 1px solid var(--rule);
    border-radius: 12px;
    background: #0e1120;
    box-shadow: 0 8px 24px #0008;
    font-size: 0.8rem;
  }

  .summary button { padding-inline: 0.35rem }
  .chosen { display: inline-flex }
  .count { margin-left: auto }
}

/* On a narrow screen each group takes a row, with its title beside it. */
@media (max-width: 40rem) {
  .groups { --title-width: 3.4rem; flex-direction: column; gap: 0.3rem; align-items: stretch }
  .group { flex-direction: row; gap: 0; align-items: center; justify-content: space-between }
  .summary { min-height: auto }
  .eyebrow { font-size: 0.66rem; letter-spacing: 0.05em }
  .choices { width: calc(100% - var(--title-width)) }
  .choices button { flex: auto; padding: 0; font-size: 0.8rem }

  /* The handles go by a button's width, so it's worked out here. The five buttons share the window,
     less the page's gutters, the box's insets, the title, and 1rem of borders, padding and gaps. */
  .updates {
    --button-width: calc((100vw - 2 * var(--gutter) - 2 * var(--inset) - var(--title-width) - 1rem) / 5);
    padding-top: calc(var(--hint-height) + 1.5rem);
  }

  .updates .choices button { flex: none }
  .updates .choices button:first-child { flex: auto; width: auto }
}
