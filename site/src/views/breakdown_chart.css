.breakdown { display: grid; gap: 0.3rem; margin: 0; padding-top: 0.7rem; border-top: 1px solid var(--rule) }
figcaption { display: flex; flex-wrap: wrap; gap: 0 0.6rem; align-items: baseline; margin: 0 }

.set { display: grid; grid-template-columns: 1.2rem minmax(0, 1fr); column-gap: 0.3rem }
.set > .eyebrow { grid-row: span 4; border-left: 1px solid var(--rule); font-size: 0.62rem; text-align: center; writing-mode: vertical-rl; rotate: 180deg }

.part {
  --tone: var(--ahead);
  display: grid;
  grid-template-columns: 3.6rem minmax(0, 1fr) 6.9rem;
  gap: 0.4rem;
  align-items: center;
  width: 100%;
  min-height: 1.5rem;
  padding: 0 0.35rem;
  border-radius: 4px;
  color: var(--dim);
  font-size: 0.8rem;
  text-align: left;
  white-space: nowrap;
}

.part.negative { --tone: var(--behind) }
.part:hover { background: var(--well) }
.part[aria-pressed="true"] { background: var(--rule); color: var(--ink) }

.track { position: relative; align-self: stretch }
.even { position: absolute; inset-block: 0; border-left: 1px solid #59618c }

.bar {
  position: absolute;
  inset-block: calc(50% - 0.4rem);
  border-radius: 2px;
  background: color-mix(in srgb, var(--tone) 40%, var(--panel));
  transition: left 0.35s, right 0.35s;
}

.counter .bar { background: var(--tone) }
.thin .bar, .swatch { background: repeating-linear-gradient(135deg, #7d84a6 0 1.5px, transparent 1.5px 5px) }

.figure { text-align: right }
.figure :global(strong) { color: var(--ink) }
.figure :global(svg) { margin-right: 0.25rem; color: var(--tone); vertical-align: -0.15em }
.thin .figure, .thin :global(strong) { color: var(--dim); font-style: italic; font-weight: 400 }

.key { display: flex; flex-wrap: wrap; gap: 0 1rem; margin: 0; padding: 0; font-size: 0.75rem; list-style: none }
.key li { display: flex; gap: 0.35rem; align-items: center; margin: 0 }
.swatch { width: 1.2rem; height: 0.8rem; border-radius: 2px }
