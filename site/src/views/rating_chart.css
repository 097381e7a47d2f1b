.chart { position: relative; min-height: 15rem; margin: 0.5rem 0 1.5rem 2.4rem; color: var(--dim); font-size: 0.72rem }
svg { position: absolute; inset: 0; width: 100%; height: 100% }

polyline { fill: none; stroke: #8d96d040; stroke-width: 1px; stroke-linejoin: round; vector-effect: non-scaling-stroke }
.followed { stroke: var(--singled-out); stroke-width: 2.5px }

.era { position: absolute; inset-block: 0; border-left: 1px solid var(--rule); transition: background-color 0.3s }
.era span { position: absolute; inset: 100% 0 auto; padding-top: 0.35rem; text-align: center }
.era.chosen { background: #6f7dff22; color: var(--ink) }

.gridline { position: absolute; inset-inline: 0; border-top: 1px solid var(--well) }
.gridline span { position: absolute; right: calc(100% + 0.4rem); translate: 0 -50% }
