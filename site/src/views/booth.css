.booth {
  justify-content: space-between;
  background:
    radial-gradient(34rem 15rem at 0 0, color-mix(in srgb, var(--accent) 15%, transparent), transparent),
    var(--panel);
}

.panel.booth > header { align-items: center }
.on-air { display: flex; gap: 0.4rem; align-items: center }

.subjects { display: flex; gap: 0.35rem; --emblem-size: 1.8rem }
.subjects button { display: flex; width: auto; padding: 0; opacity: 0.45; transition: opacity 0.2s, scale 0.2s }
.subjects button:hover, .subjects button:focus-visible { opacity: 1 }
.subjects button[aria-pressed="true"] { opacity: 1; scale: 1.12 }

.take { font-size: clamp(1.7rem, 3.6vw, 2.9rem); line-height: 1 }
.take span { color: var(--accent) }

.facts { display: grid; grid-template-columns: repeat(3, minmax(0, 1fr)); gap: 1.5rem; margin: 0 }
dd { margin: 0 }
.rate { font: 700 2.7rem/1.1 var(--font-heading) }

.meter { position: relative; height: 0.45rem; margin: 0.2rem 0 0.5rem; border-radius: 2px; background: var(--rule) }
.meter span { display: block; height: 100%; border-radius: 2px; background: var(--accent); transition: width 0.45s }
.meter::after { content: ""; position: absolute; inset: -3px 50%; border-left: 1px solid var(--ink) }

footer { display: flex; flex-wrap: wrap; gap: 0.6rem; align-items: center; justify-content: space-between }
.call .stamp { margin-right: 0.4rem }
.stamp.strong_character { background: var(--ahead); color: var(--night) }
.stamp.weak_character { background: var(--behind); color: var(--night) }
.stamp:is(.strong_player, .weak_player, .strong_opponent, .weak_opponent) { background: var(--singled-out); color: var(--night) }

.counter-pick { display: flex; gap: 0.6rem; align-items: center; min-height: 2.75rem }
p.counter-pick { color: var(--dim) }

button.counter-pick {
  padding: 0.4rem 0.7rem;
  border: 1px solid var(--rule);
  border-radius: 8px;
  background: var(--well);
  text-align: left;
}

button.counter-pick:hover { background: var(--rule) }
.counter-pick > :global(svg) { flex: none; margin-left: auto; color: var(--dim) }

@media (max-width: 40rem) {
  .facts { gap: 0.7rem }
  .facts dt { min-height: 2.9em; font-size: 0.65rem }
  .facts .note { font-size: 0.75rem }
  .rate { font-size: 2rem }
}
