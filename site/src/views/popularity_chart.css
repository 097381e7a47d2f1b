/* Each row is placed by its rank, so that it slides when a filter changes the order. */
.bars { position: relative; flex: 1; min-height: calc(var(--rows) * 2.1rem); margin: 0; padding: 0; list-style: none }

li {
  position: absolute;
  inset: calc(100% * var(--place) / var(--rows)) 0 auto;
  display: grid;
  grid-template-columns: 6.4rem 1fr 2.9rem 7.2rem;
  gap: 0.5rem;
  align-items: center;
  height: calc(100% / var(--rows));
  margin: 0;
  transition: top 0.45s;
}

.bar, .slice { display: block; height: 1.15rem; border-radius: 3px; transition: width 0.45s }
.bar { background: color-mix(in srgb, currentColor 32%, transparent) }
.slice { background: currentColor }

.share, .keenest { text-align: right; white-space: nowrap }
.keenest { color: var(--dim); font-size: 0.8rem }
.keenest.singled-out { color: var(--singled-out); font-weight: 700 }

@media (max-width: 40rem) {
  li { grid-template-columns: 5.8rem 1fr 2.5rem 6.2rem; gap: 0.35rem; font-size: 0.8rem }
  .keenest { font-size: 0.72rem }
}
