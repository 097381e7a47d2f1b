.filters {
  position: sticky;
  z-index: 5;
  top: 0;
  display: flex;
  flex-wrap: wrap;
  gap: 0.5rem 0.9rem;
  align-items: center;
  padding: 0.55rem 0.9rem;
  border: 1px solid var(--rule);
  border-radius: 12px;
  background: #0e1120;
  box-shadow: 0 8px 24px #0008;
}

.groups { display: contents }
.group, .summary { display: flex; gap: 0.5rem; align-items: center }
.summary { margin-left: auto }
.count { font-weight: 600; white-space: nowrap }

.bench { flex: none; border: 1px solid #ffc24b77; background: none; color: var(--lone) }
.bench:hover { background: #ffc24b22 }
.benched { border: 0; background: var(--lone); color: var(--night); font-weight: 600 }

/* Titles go above their choices, which leaves room in the row for a benched player. */
@media (width > 40rem) {
  .filters { gap: 0.4rem 0.9rem; align-items: end; padding-block: 0.4rem }
  .group { flex-direction: column; gap: 0.1rem; align-items: start }
  .summary { min-height: 2.4rem }
}

/* On a phone the choices scroll sideways, so that the bar is short enough to stay on screen. */
@media (max-width: 40rem) {
  .filters { gap: 0.25rem 0.8rem; padding: 0.4rem 0.6rem }

  .groups {
    display: flex;
    gap: 0.8rem;
    padding-right: 1.5rem;
    overflow-x: auto;
    mask-image: linear-gradient(to left, transparent, black 1.5rem);
  }

  .choices button { padding: 0 0.5rem; font-size: 0.8rem }
  .summary { flex: 1; flex-wrap: wrap; gap: 0.25rem 0.5rem; font-size: 0.8rem }
  .count { margin-right: auto }
}
