@import "stet/look";
@palette { color: #f2a541; gray: cool }

:root {
  --flying: #f5cfa4;
  --landed: #ff7b6b;
  --escaped: #6fe6a4;
  --dim: #a9adcb;
  --edge: 1rem;
  --console-room: 21rem;
  --least-row: 1.75rem;
}

/* Buttons and rows are larger on a touch screen. */
@media (pointer: coarse) {
  :root { --console-room: 23.5rem; --least-row: 2.5rem; }
}

html, body { height: 100%; overflow: hidden; background: #070716; }
main { color: #eef; font-variant-numeric: tabular-nums; }
canvas { position: fixed; inset: 0; width: 100%; height: 100%; touch-action: none; cursor: crosshair; }
.no-gpu { position: fixed; inset: 45% 0 auto; text-align: center; font-size: 1.3rem; }

/* The panels sit in the corners, over the sky. */
.panel {
  position: fixed;
  padding: 0.7rem 0.85rem;
  border: 1px solid #ffffff1c;
  border-radius: 0.8rem;
  background: #0c0c22b0;
  font-size: 0.85rem;
  user-select: none;
}
.panel h2 { display: flex; justify-content: space-between; gap: 1rem; margin: 0 0 0.4rem; font-size: 0.85rem; }
.panel small { color: var(--dim); font-size: 0.78rem; font-weight: 400; }

.counts { top: var(--edge); right: var(--edge); width: 15.5rem; pointer-events: none; }
.counts dl { display: flex; justify-content: space-between; margin: 0.4rem 0 0; }
.counts dl div { display: flex; flex-direction: column-reverse; align-items: center; }
.counts dt { color: var(--dim); font-size: 0.78rem; }
.counts dd { margin: 0; font-size: 1.3rem; font-weight: 600; line-height: 1.2; }
.shares { display: flex; height: 5px; border-radius: 3px; overflow: hidden; }
.shares div { background: currentColor; }
.flying { color: var(--flying); }
.landed { color: var(--landed); }
.escaped { color: var(--escaped); }

.family {
  bottom: var(--edge);
  left: var(--edge);
  width: min(21.5rem, 100% - var(--console-room) - 2.5 * var(--edge));
}
.family [role="tree"] { max-height: 26vh; border: 0; background: none; }
/* The button sits on top of the panel, so that no row moves when it comes or goes. */
.family > button { position: absolute; bottom: calc(100% + 0.3rem); left: 0; }
/* A row grows to hold its words, and its indent leaves room for them however deep it is. */
.family .tree-row { --indents: min(var(--depth), 6); height: auto; min-height: var(--least-row); }
.family .tree-arrow { --depth: var(--indents); }
.story {
  display: flex;
  flex: 1;
  flex-wrap: wrap;
  gap: 0 0.45rem;
  align-items: baseline;
  padding-block: 0.1rem;
  line-height: 1.2;
  white-space: normal;
}
.story .news { margin-left: auto; color: var(--escaped); text-align: right; }
.story .threat { color: var(--landed); }
.story.gone .news { color: var(--dim); }

.tags { position: fixed; inset: 0; overflow: hidden; pointer-events: none; }
.tag {
  position: absolute;
  translate: -50% 0.2rem;
  padding: 0 0.4rem;
  border-radius: 1rem;
  font-size: 0.75rem;
  white-space: nowrap;
  text-shadow: 0 0 4px black;
  pointer-events: none;
  user-select: none;
}
.tag.chosen { outline: 1px solid white; background: #000a; }

.console {
  right: var(--edge);
  bottom: var(--edge);
  display: grid;
  grid-template-columns: minmax(0, 1fr);
  gap: 0.6rem;
  max-width: var(--console-room);
}
.dials { display: grid; grid-template-columns: repeat(3, auto 1fr); gap: 0.5rem; align-items: center; }
.dials label { color: var(--dim); font-size: 0.78rem; }
.dials meter { width: 3.25rem; min-width: 100%; }
.buttons { display: flex; gap: 0.3rem; justify-content: space-between; }
.buttons > :not(.icon) { padding-inline: 0.45rem; }
.buttons > .icon { flex-shrink: 1; min-width: 1.5rem; }
.buttons [aria-pressed="true"] { background: #5fb8ff38; box-shadow: inset 0 0 0 1px #5fb8ff; }

/* The tug often works under the heading, so presses go through it. */
.heading {
  position: fixed;
  top: var(--edge);
  left: var(--edge);
  right: 18rem;
  display: flex;
  flex-wrap: wrap;
  gap: 0.2rem 1rem;
  align-items: center;
  text-shadow: 0 1px 5px black;
  pointer-events: none;
  user-select: none;
}
.heading h1 { margin: 0; font: italic 600 1.5rem/1.2 Georgia, serif; color: #ffe9cc; }
.heading select { width: auto; background-color: #0c0c22; font-size: 0.85rem; pointer-events: auto; }
.heading p { flex-basis: 100%; max-width: none; margin: 0; font-size: 0.88rem; }
.advice { color: #cfd0e6; }
.prompt { color: #ffd27d; font-weight: 600; }

dialog { border: 1px solid #ffffff26; background: #10102af2; }
.help { width: min(32rem, 100% - 1rem); font-size: 0.9rem; }
.help dl > div { padding-block: 0.05rem; }

.tally { --row-background: transparent; width: min(25rem, 100% - 1rem); font-size: 0.9rem; }
.tally::backdrop { background: none; }
.tally h2 { font: italic 600 1.5rem/1.2 Georgia, serif; color: #ffe9cc; }
.tally :is(div, table, tr, td, th) { background: none; }
.tally :is(td, th) { height: auto; padding: 0.25rem 0.4rem; }
.stars { color: #ffd27d; font-size: 1.8rem; line-height: 1; letter-spacing: 0.15em; }

/* Where there's room, the tally stands aside so that the planet can be seen. */
@media (min-width: 1100px) {
  .tally { margin-right: var(--edge); }
  .console { right: 50%; translate: 50%; }
}

@media (max-height: 620px) {
  .advice.heeded { display: none; }
}

/* On a narrow screen the asteroid comes down the middle, so the panels shrink to the two ends. */
@media (max-width: 720px) {
  :root {
    --edge: 0.5rem;

    /* The buttons' panel is at the bottom, and is this tall on a touch screen. */
    --console-height: 4.6rem;

    /* The family tree and the counts stand side by side on top of it, with a gap between. */
    --above-console: calc(var(--console-height) + 2 * var(--edge));

    /* With rows of this height in all, the tree's panel is about as tall as the counts'. */
    --most-tree-height: 3.9rem;

    /* The sky starts to fade at about the top of those two, and ends behind them. So these two add
       up to about --above-console and the counts' height. viewport.tests has --below-sky too. */
    --below-sky: 144px;
    --sky-fade: 2.5rem;
  }
  canvas, .tags { height: calc(100% - var(--below-sky)); }
  canvas { mask-image: linear-gradient(to top, transparent, black var(--sky-fade)); }
  .panel { padding: 0.4rem 0.6rem; }
  .heading { right: var(--edge); justify-content: space-between; gap: 0.1rem 0.4rem; }
  .heading h1 { font-size: 1.05rem; }
  .heading p { font-size: 0.78rem; }
  .advice { display: none; }
  .console { left: var(--edge); gap: 0.3rem; max-width: none; }
  .dials meter { width: 0; }
  .buttons { gap: 2px; }
  .counts { top: auto; bottom: var(--above-console); width: 40%; }
  .counts h2 { flex-direction: column; gap: 0; }
  .counts dt { font-size: 0.65rem; }
  .counts dd { font-size: 1rem; }
  .family { bottom: var(--above-console); width: calc(60% - 3 * var(--edge)); }
  .family [role="tree"] { max-height: var(--most-tree-height); margin-inline: -0.6rem; font-size: 0.72rem; }
  .family .tree-row { --indents: min(var(--depth) / 2, 2); }
  .story small { display: none; }
}

@media (max-width: 440px) {
  .tally { max-width: none; padding-inline: 0.75rem; }
  .tally :is(td, th) { padding-inline: 0.2rem; font-size: 0.8rem; }
}

@media (max-width: 360px) {
  .buttons > :not(.icon) { padding-inline: 0.25rem; }
}
