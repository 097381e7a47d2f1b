.absences { display: flex; flex: 1; flex-direction: column; gap: 0.5rem; margin: 0 }
figcaption { display: flex; flex-wrap: wrap; gap: 0 0.6rem; align-items: baseline; margin: 0 }

.plot { position: relative; flex: 1; min-height: 4.5rem; margin-bottom: 1.2rem; border-radius: 6px; background: var(--well) }

.tick {
  position: absolute;
  inset-block: 0 -1.3rem;
  display: flex;
  align-items: end;
  background: linear-gradient(var(--rule), var(--rule)) top center / 1px calc(100% - 1.3rem) no-repeat;
  color: var(--dim);
  font-size: 0.72rem;
  translate: -50%;
}

.tick.zero { background-image: linear-gradient(var(--dim), var(--dim)) }

.dot {
  position: absolute;
  width: 9px;
  height: 9px;
  border-radius: 50%;
  background: #eef0fb88;
  translate: -50% -50%;
  transition: left 0.45s;
}

.dot:hover { background: white }
.dot.linchpin { width: 15px; height: 15px; background: var(--singled-out); box-shadow: 0 0 0 5px #ffc24b33 }

.outlier { display: flex; gap: 0.5rem; align-items: center; justify-content: space-between }

details { margin: 0; padding: 0; border: 0 }
summary { padding: 0 }
ul { max-height: 7.5rem; margin: 0.4rem 0 0; padding: 0; overflow-y: auto; list-style: none }
li { margin: 0 }
