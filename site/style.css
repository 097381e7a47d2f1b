@import "stet/look";

@palette { color: #6f7dff }

:root {
  color-scheme: dark;
  --radius: 6px;
  --font-heading: "Barlow Condensed", "Avenir Next Condensed", "Roboto Condensed", "Arial Narrow",
    "Liberation Sans Narrow", sans-serif-condensed, var(--font-sans);

  --night: #0a0c16;
  --panel: #131627;
  --well: #1b1f36;
  --rule: #2b3050;
  --ink: #eef0fb;
  --dim: #a0a7c8;

  /* These four mean the same in every chart. What's singled out is always one player. */
  --ahead: #35e0c2;
  --behind: #ff5c7a;
  --singled-out: #ffc24b;
  --home: #c9bcff;
}

/* The ready-made parts take their colors from these. */
:root, .dark {
  --background: var(--night);
  --card: var(--panel);
  --popover: var(--well);
  --muted: var(--well);
  --secondary: var(--well);
  --border: var(--rule);
}

body {
  color: var(--ink);
  background:
    radial-gradient(60rem 26rem at 12% 0, #2c2470aa, transparent),
    radial-gradient(50rem 22rem at 95% 0, #0d4f5588, transparent),
    var(--night);
  background-repeat: no-repeat;
  font-variant-numeric: tabular-nums;
}

h1, h2, h3, p { margin: 0 }
h1, h2, h3 { font-family: var(--font-heading); font-weight: 700 }
h1, h2 { font-style: italic; text-transform: uppercase; letter-spacing: 0.01em }
h2 { font-size: 1.6rem; line-height: 1.1 }
h3 { font-size: 1.25rem; line-height: 1.2 }

.page {
  display: grid;
  grid-template-columns: minmax(0, 1fr);
  gap: 1.25rem;
  max-width: 82rem;
  margin: 0 auto;
  padding: 2rem 1.5rem 4rem;
  background: none;
  color: inherit;
}

.masthead h1 { margin: 0.2rem 0 0.4rem; font-size: clamp(2.1rem, 5.2vw, 3.8rem); line-height: 1 }
.masthead h1 span { color: var(--dim) }
.masthead p { color: var(--dim) }

.eyebrow {
  color: var(--dim);
  font-size: 0.72rem;
  font-weight: 600;
  letter-spacing: 0.1em;
  text-transform: uppercase;
}

.pair { display: grid; grid-template-columns: minmax(0, 7fr) minmax(0, 5fr); gap: 1.25rem }
.pair.level { grid-template-columns: repeat(2, minmax(0, 1fr)) }

/* The second of three panels runs down the side of the other two. */
@media (width > 66rem) {
  .pair.trio { grid-template-rows: auto 1fr }
  .pair.trio > :nth-child(2) { grid-row: span 2 }
}

.panel {
  display: flex;
  flex-direction: column;
  gap: 1rem;
  padding: 1.4rem;
  border: 1px solid var(--rule);
  border-radius: 12px;
  background: var(--panel);
}

/* A panel takes the focus when its button goes away, which needs no ring. */
.panel:focus { outline: none }

.panel > header {
  display: flex;
  flex-wrap: wrap;
  gap: 0.75rem;
  align-items: start;
  justify-content: space-between;
}

.panel > header hgroup { flex: 1 1 16rem }
.panel > header p, .note { color: var(--dim); font-size: 0.875rem }

.ahead { color: var(--ahead) }
.behind { color: var(--behind) }
.singled-out { color: var(--singled-out) }

.stamp {
  display: inline-block;
  padding: 0.25rem 0.7rem;
  background: var(--rule);
  font-size: 0.75rem;
  font-weight: 700;
  letter-spacing: 0.06em;
  text-transform: uppercase;
  transform: skewX(-10deg);
}

.stamp.unproven { background: var(--ink); color: var(--night) }

.choices { display: flex; gap: 2px; padding: 3px; border-radius: 8px; background: var(--well) }

.choices button {
  min-height: 2rem;
  padding: 0 0.58rem;
  border: 0;
  background: none;
  box-shadow: none;
  color: var(--dim);
  font-weight: 600;
  white-space: nowrap;
}

.choices button:hover { color: var(--ink); background: var(--rule) }
.choices button[aria-pressed="true"] { color: var(--night); background: var(--ink) }

@media (max-width: 66rem) {
  .pair, .pair.level { grid-template-columns: minmax(0, 1fr) }
}

@media (max-width: 40rem) {
  .pair { gap: 0.75rem }
  .page { --gutter: 0.6rem; gap: 0.75rem; padding: 1.25rem var(--gutter) 3rem }
  .panel { padding: 1rem 0.75rem }
}

@media (prefers-reduced-motion: reduce) {
  * { transition: none !important; animation: none !important }
}
