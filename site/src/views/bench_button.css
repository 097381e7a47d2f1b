.bench { flex: none; border: 1px solid #ffc24b77; background: none; color: var(--singled-out) }
.bench:hover { background: #ffc24b22 }
