.culprit { padding-top: 0.7rem; border-top: 1px solid var(--rule) }
.culprit header { display: flex; align-items: center; justify-content: space-between; margin-bottom: 0.3rem }

.mirage, .axis {
  display: grid;
  grid-template-columns: 12rem minmax(3rem, 1fr) 11.2rem;
  gap: 0.5rem;
  align-items: center;
  width: 100%;
  padding: 0.3rem 0.35rem;
  border-radius: 6px;
  white-space: nowrap;
}

.mirage:hover { background: var(--well) }
.pairing { display: flex; gap: 0.5rem; align-items: center }
.change { font-weight: 700; text-align: right }
.change .note { font-weight: 400 }

.track { position: relative; align-self: stretch }
.track span { position: absolute; top: 50%; transition: left 0.4s, right 0.4s }
.track .even { inset-block: -0.3rem; border-left: 1px solid #59618c }
.track .gridline { inset-block: -0.3rem; border-left: 1px solid var(--rule) }
.fall { height: 3px; background: linear-gradient(90deg, var(--singled-out), #ffc24b22); translate: 0 -50% }
.before, .after { width: 11px; height: 11px; border-radius: 50%; translate: -50% -50% }
.before { border: 2px solid var(--ink); background: var(--panel) }
.after { background: var(--singled-out) }

.axis { padding-block: 0.1rem 0; color: var(--dim); font-size: 0.68rem }
.title { padding-right: 0.9rem; text-align: right }
.tick { translate: -50% -50% }

.nothing { margin: auto; padding: 2rem 0; color: var(--dim) }

/* Where the panel is narrow, the track has a line to itself, which leaves room for its labels. */
@media (max-width: 40rem), (66rem < width <= 79rem) {
  .mirage, .axis { grid-template-columns: minmax(0, 1fr) auto; gap: 0 0.5rem }
  .pairing { text-align: left; white-space: normal }
  .track { grid-column: 1 / -1; grid-row: 2; height: 1.1rem }
  .track .even, .track .gridline { inset-block: 0 }
  .axis { margin-top: -0.3rem }
  .title { grid-column: 1 / -1; grid-row: 3; padding: 0; text-align: center }
}

@media (max-width: 40rem) {
  .mirage { font-size: 0.8rem }
  .change .note { font-size: inherit }
}
