@import "stet/look";
@palette { color: #f2a541; gray: cool }

:root {
  --flying: #f5cfa4;
  --landed: #ff7b6b;
  --escaped: #6fe6a4;
  --dim: #a9adcb;
  --edge: 1rem;
}

html, body { height: 100%; overflow: hidden; background: #070716; }
main { color: #eef; font-variant-numeric: tabular-nums; }
canvas { position: fixed; inset: 0; width: 100%; height: 100%; touch-action: none; cursor: crosshair; }
.no-gpu { position: fixed; inset: 45% 0 auto; text-align: center; font-size: 1.3rem; }

/* The panels sit in the corners, over the sky. */
.panel {
  position: fixed;
  padding: 0.7rem 0.85rem;
  border: 1px solid #ffffff1c;
  border-radius: 0.8rem;
  background: #0c0c22b0;
  font-size: 0.85rem;
  user-select: none;
}
.panel h2 { display: flex; justify-content: space-between; gap: 1rem; margin: 0 0 0.4rem; font-size: 0.85rem; }
.panel small { color: var(--dim); font-size: 0.78rem; font-weight: 400; }

.counts { top: var(--edge); right: var(--edge); width: 15.5rem; pointer-events: none; }
.counts dl { display: flex; justify-content: space-between; margin: 0.4rem 0 0; }
.counts dl div { display: flex; flex-direction: column-reverse; align-items: center; }
.counts dt { color: var(--dim); font-size: 0.78rem; }
.counts dd { margin: 0; font-size: 1.3rem; font-weight: 600; line-height: 1.2; }
.shares { display: flex; height: 5px; border-radius: 3px; overflow: hidden; }
.shares div { background: currentColor; }
.flying { color: var(--flying); }
.landed { color: var(--landed); }
.escaped { color: var(--escaped); }

.family { bottom: var(--edge); left: var(--edge); width: 21.5rem; }
.family [role="tree"] { max-height: 26vh; border: 0; background: none; }
.story { display: flex; flex: 1; gap: 0.45rem; align-items: baseline; white-space: nowrap; }
.story .news { margin-left: auto; color: var(--escaped); }
.story .threat { color: var(--landed); }
.story.gone .news { color: var(--dim); }

.tag {
  position: fixed;
  translate: -50% 0.2rem;
  padding: 0 0.4rem;
  border-radius: 1rem;
  font-size: 0.75rem;
  white-space: nowrap;
  text-shadow: 0 0 4px black;
  pointer-events: none;
  user-select: none;
}
.tag.chosen { outline: 1px solid white; background: #000a; }

.console { right: var(--edge); bottom: var(--edge); display: grid; gap: 0.6rem; }
.dials { display: grid; grid-template-columns: auto 1fr auto 1fr; gap: 0.5rem; align-items: center; }
.dials label { color: var(--dim); font-size: 0.78rem; }
.dials meter { width: 100%; min-width: 4rem; }
