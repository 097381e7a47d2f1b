.filters {
  position: sticky;
  z-index: 5;
  top: 0.5rem;
  display: flex;
  flex-wrap: wrap;
  gap: 0.5rem 1.1rem;
  align-items: center;
  padding: 0.55rem 0.9rem;
  border: 1px solid var(--rule);
  border-radius: 12px;
  background: #0e1120;
  box-shadow: 0 8px 24px #0008;
}

.group, .summary { display: flex; gap: 0.5rem; align-items: center }
.summary { margin-left: auto }
.count { font-weight: 600; white-space: nowrap }

.bench { flex: none; border: 1px solid #ffc24b77; background: none; color: var(--lone) }
.bench:hover { background: #ffc24b22 }
.benched { border: 0; background: var(--lone); color: var(--night); font-weight: 600 }

@media (max-width: 40rem) {
  .filters { position: static; padding: 0.6rem }
  .group { width: 100% }
  .group .eyebrow { flex: 0 0 3.4rem }
  .choices { flex: 1 }
  .choices button { flex: auto; padding: 0 0.25rem; font-size: 0.8rem }
}
