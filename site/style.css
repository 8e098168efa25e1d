@import "stet/look";
@palette { color: #d9a94e; gray: warm }

:root { --radius: 10px; --font-heading: "Iowan Old Style", Palatino, Georgia, serif; --gilt: #f2cd7a; }
html, body { height: 100%; overflow: hidden; background: #27402a; }
.picture, canvas { position: fixed; inset: 0; width: 100%; height: 100%; touch-action: none; }
.pointing { cursor: pointer; }
p, h1, h2 { margin: 0; }

.panel {
  display: flex; align-items: center; gap: 10px; padding: 6px 14px; box-sizing: border-box;
  border-radius: 14px; color: #f3ead8; background: rgb(28 20 17 / 0.92); font-size: 14px;
  box-shadow: inset 0 0 0 1px rgb(242 205 122 / 0.25), 0 4px 14px rgb(0 0 0 / 0.35);
}
.no-gpu { position: fixed; left: 50%; top: 50%; translate: -50% -50%; padding: 1rem 2rem; }

/* The bars. Their heights are also in play/viewport.stet. */
.bar { position: fixed; z-index: 2; inset-inline: 10px; display: flex; justify-content: space-between; gap: 10px; pointer-events: none; }
.bar > * { pointer-events: auto; }
.bar.top { top: 8px; min-height: 48px; }
.bar.bottom { bottom: 8px; min-height: 62px; }

h1 { font-size: 19px; font-weight: 600; white-space: nowrap; margin-right: 8px; }
h1 .blue { color: #86b4ff; }
h1 .red { color: #ff8a80; }
[role=tablist] { border: 0; box-shadow: none; white-space: nowrap; }

/* Stars and the rosette sit above a tab's title and take no room, so that earning them moves nothing. */
[role=tab] { position: relative; }
.earned { position: absolute; inset: 0 0 auto; text-align: center; font-size: 10px; line-height: 1; color: #ffd75e; }
.rosette svg { display: inline; width: 13px; height: 13px; margin: -2px 0 -1px 1px; vertical-align: top; color: #ff8fb8; fill: #ffd75e; stroke-width: 3; }

.gauge { min-width: 0; gap: 14px; white-space: nowrap; }
.rate, .hand { white-space: nowrap; color: #cdbfa5; font-size: 13px; }
.rate strong, .hand strong { color: var(--gilt); font-size: 21px; font-variant-numeric: tabular-nums; }
/* Its two lines fit in the height of one, so that the top bar doesn't grow. */
.readings { margin-block: -2px; line-height: 1; }
.just-now { margin-top: 2px; color: #cdbfa5; font-size: 11px; font-variant-numeric: tabular-nums; }
.scale { position: relative; width: clamp(110px, 15vw, 240px); height: 8px; border-radius: 4px; background: rgb(255 255 255 / 0.14); }
.level { height: 100%; border-radius: 4px; background: linear-gradient(90deg, #3f7df5, #f2cd7a); transition: width 1s linear; }
.goal { position: absolute; top: 50%; translate: -50% -54%; font-size: 20px; line-height: 1; color: #85786a; text-shadow: 0 0 3px #000, 0 0 3px #000; transition: color 0.4s, scale 0.4s; cursor: default; }
.goal.met { color: #ffd75e; scale: 1.3; }

.tools { flex-shrink: 0; gap: 6px; padding-left: 10px; white-space: nowrap; }
.tool-fold[aria-pressed=true] { background: #3c50b8; color: white; border-color: #a9b5f5; }
.tool-unfold[aria-pressed=true] { background: #177a71; color: white; border-color: #8fe3d9; }
.hand { margin-left: 6px; }
.story { flex: 0 1 auto; flex-direction: column; justify-content: center; gap: 1px; text-align: center; line-height: 1.3; }
.ledger { color: #cdbfa5; font-size: 13px; font-variant-numeric: tabular-nums; }
.ledger b { display: inline-block; min-width: 3ch; text-align: right; color: var(--gilt); }
.controls { gap: 0; padding-inline: 8px; }
.controls [aria-pressed=true] { color: var(--gilt); }
.toasts { --toasts-inset: auto 10px 84px auto; }

/* What lies over the garden. */
.overlay { position: fixed; inset: 0; overflow: clip; pointer-events: none; }
.marker { position: absolute; aspect-ratio: 1; height: auto; min-height: 0; padding: 0; translate: -50% -50%; border-radius: 50%; outline: none; }
.marker.pointed { box-shadow: 0 0 0 2px #fff8e0, 0 0 14px 4px rgb(255 190 70 / 0.8); }
.loom-rate { position: absolute; translate: -100% -100%; padding: 0 5px; border: 1px solid var(--gilt); border-radius: 99px; white-space: nowrap; font-size: 12px; line-height: 16px; font-variant-numeric: tabular-nums; color: var(--gilt); background: rgb(28 20 17 / 0.92); }
.loom-rate.short { border: 1px dashed #ffb0a6; border-radius: 3px; color: #ffb0a6; }
.loom-rate small { margin-right: 2px; font-size: 9px; color: inherit; }
.hint { position: absolute; left: var(--x); top: var(--y); width: calc(2 * var(--ring)); aspect-ratio: 1; translate: -50% -50%; }
/* The card of what a finger last tapped stays up, and mustn't hide the next hint. */
.hint.on-top { z-index: 1; }
.hint::before { content: ""; position: absolute; inset: 0; border-radius: 50%; border: 3px solid #ffd75e; box-shadow: 0 0 0 2px rgb(28 20 17 / 0.7), inset 0 0 0 2px rgb(28 20 17 / 0.7); }
/* A label is moved from its ring's middle, and these percentages are of the label's own size. */
.hint span {
  --drop: -100% - var(--ring) - 8px;
  position: absolute; left: 50%; top: 50%;
  translate:
    clamp(4px - var(--x), -50%, 100vw - 4px - var(--x) - 100%)
    clamp(var(--top) + 4px - var(--y), var(--drop), var(--bottom) - 4px - var(--y) - 100%);
  display: flex; align-items: center; gap: 4px; width: max-content; max-width: calc(100vw - 8px); box-sizing: border-box;
  padding: 2px 10px; border-radius: 12px; font-size: 13px; font-weight: 600; color: #2a1710; background: #ffd75e; box-shadow: 0 2px 6px rgb(0 0 0 / 0.5);
}
.hint.under span { --drop: var(--ring) + 8px; }
.hint.away span { --drop: -50%; }
.hint svg { display: block; width: 16px; height: 16px; stroke-width: 3; }
@media (prefers-reduced-motion: no-preference) { .hint::before { animation: beckon 0.8s ease-in-out infinite alternate; } }
@keyframes beckon { to { scale: 1.15; } }
.spot-card { position: absolute; left: clamp(8px, var(--x) - 135px, 100vw - 278px); width: 270px; display: block; padding: 9px 13px; font-size: 13px; line-height: 1.4; }
.spot-card.above { translate: 0 -100%; }
.spot-card h2 { font-size: 16px; color: var(--gilt); }

dialog.help { width: min(600px, 100vw - 16px); max-width: none; font-size: 14px; }
.help > p, .help li { margin-block: 8px; }
.help b { color: var(--gilt); }

/* The ribbon dialog. The beads' colors are also in draw/glass.stet. */
.bead-blue { --bead: #2468f0; }
.bead-red { --bead: #e5252e; }
.bead-gold { --bead: #ffb81f; }
.bead-green { --bead: #14a868; }
.bead-white { --bead: #f6f1e6; }
.bead-violet { --bead: #7b3fd4; }
.bead-pink { --bead: #ff8fb8; }
dialog.ribbon { width: min(760px, 100vw - 16px); max-width: none; font-size: 14px; }
dialog.ribbon footer { margin-top: 0; }
dialog footer p { flex-grow: 1; }
dialog header, dialog footer { display: flex; flex-wrap: wrap; align-items: center; gap: 8px 16px; }
dialog h2 { flex-grow: 1; font-size: 18px; color: var(--gilt); }
.sending { display: flex; flex-wrap: wrap; align-items: center; gap: 0 10px; }
.choices { display: grid; grid-template-columns: repeat(auto-fit, minmax(270px, 1fr)); gap: 22px; margin-block: 14px; }
.motifs { display: grid; grid-template-columns: repeat(3, 1fr); gap: 10px; align-content: start; }
.motif { display: grid; gap: 4px; align-content: start; font-size: 12px; line-height: 1.2; text-align: center; }
.motif svg { width: 100%; height: auto; border-radius: 6px; }
.motif rect { fill: var(--bead); }
.motif[aria-pressed=true] svg, .brushes [aria-pressed=true] { box-shadow: 0 0 0 2px #1c1411, 0 0 0 4px var(--gilt); }
/* Its height is fixed, so that a new painting doesn't move the easel in the middle of a stroke. */
.gallery { display: flex; align-items: center; gap: 12px; height: 84px; padding-inline: 5px; overflow: auto hidden; }
.gallery .motif { flex: 0 0 64px; }
.easel { display: grid; gap: 8px; align-content: start; }
.easel button { min-height: 0; padding: 0; background: radial-gradient(circle at 35% 30%, #fff8 0 8%, #fff0 24%), var(--bead); }
.brushes { display: flex; gap: 10px; margin-bottom: 4px; }
.brushes button { width: 28px; height: 28px; border-radius: 50%; }
.cloth { display: grid; grid: repeat(11, 1fr) / auto-flow 1fr; direction: rtl; gap: 1px; height: 230px; touch-action: none; }
.cloth button { width: auto; height: auto; border-radius: 4px; cursor: crosshair; }
.saving strong { color: var(--gilt); }

@media (max-width: 1100px) {
  .panel { font-size: 12px; }
  h1 { font-size: 15px; margin-right: 0; }
  [role=tab] { font-size: 12px; }
}

@media (max-width: 880px) and (orientation: landscape) {
  .bar { gap: 6px; inset-inline: 6px; }
  .bar.top { top: 4px; min-height: 0; }
  .bar.bottom { bottom: 4px; min-height: 0; }
  .panel { padding-block: 3px; }
  h1, .story { display: none; }
  /* The garden is so small here that a rate would cover a flagstone, so it lies on the cloth. */
  .loom-rate { translate: 12px -1px; }
}

@media (max-width: 640px) and (orientation: landscape) {
  [role=tablist] { gap: 8px; }
  .top > .panel { gap: 8px; padding-inline: 8px; }
}

@media (max-width: 480px) and (orientation: portrait) {
  [role=tablist] { gap: 10px; }
  .sending { display: grid; }
}

@media (max-width: 880px) and (orientation: portrait) {
  .bar { flex-wrap: wrap; gap: 6px; inset-inline: 6px; }
  .bar > * { flex-grow: 1; justify-content: center; }
  .top > :first-child { flex-wrap: wrap; gap: 0 10px; min-width: 0; padding-inline: 6px; }
  .story { order: -1; flex-basis: 100%; }
  .scale { flex-grow: 1; }
  .controls { padding-block: 2px; }
  .toasts { --toasts-inset: auto 6px 176px 6px; }
}
