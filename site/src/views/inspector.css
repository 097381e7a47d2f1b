.inspector > header { align-items: center }
h3 { display: flex; flex-wrap: wrap; gap: 0.5rem; align-items: center; font-size: 1.45rem; --emblem-size: 1.9rem }
.versus { color: var(--dim); font-size: 1rem; font-style: italic }

.stamp.counter { background: var(--ahead); color: var(--night) }
.stamp.one_player, .stamp.just_skill { background: var(--singled-out); color: var(--night) }

.finding { font-size: 1rem }

.homes { display: grid; gap: 0.25rem; padding: 0.55rem 0.75rem; border-left: 3px solid var(--home); border-radius: 0 6px 6px 0; background: var(--well) }
.homes strong { color: var(--home) }

.rates { display: grid; grid-template-columns: 1fr; gap: 0.35rem; margin: 0 }
.rates > div { display: grid; grid-template-columns: 8.5rem 1fr; align-items: center }
dt { color: var(--dim) }
dd { display: grid; grid-template-columns: 1fr 3.6rem; align-items: center; margin: 0; font-weight: 700; text-align: right }

.track { position: relative; height: 0.9rem; border-radius: 3px; background: var(--well) }
.track::after { content: ""; position: absolute; inset: -3px 50%; border-left: 1px solid var(--dim) }
.bar { display: block; height: 100%; border-radius: 3px; background: var(--ink); transition: width 0.35s }
.predicted .bar { background: #6f7dff }

.checklist { margin: 0; padding: 0; list-style: none }
.checklist li { display: flex; gap: 0.5rem; align-items: center; margin: 0; padding: 0.35rem 0; border-top: 1px solid var(--rule) }
.checklist li > span { display: flex }
.checklist strong { margin-left: auto; text-align: right }

.widen { align-self: start }

.other-side {
  display: flex;
  gap: 0.5rem;
  align-items: center;
  justify-content: space-between;
  padding-top: 0.7rem;
  border-top: 1px solid var(--rule);
}
