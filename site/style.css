@import "stet/look";

@palette { color: #33508f; gray: warm }

:root {
  --font-heading: "Iowan Old Style", "Palatino Linotype", Palatino, Georgia, serif;
  --radius: 0.6rem;

  /* Paper and cloth look the same in light and dark. */
  --paper: #fdfaf2;
  --pencil: #3b3733;
  --cloth: #2c4573;
  --thread: #f8f1df;
  --retrace: #ffb938;
  --jump: #ff8aa1;
  --gap-mark: #a5e3c2;
  --overshoot-mark: #fbd77d;
  --double-mark: #fbc9c1;
  --entry: #0a7d4f;
  --exit: #8a4a8f;
  --piled: #ff5a47;
}

/* The frame */

.app { --board-height: calc(100dvh - 14.5rem); min-height: 100dvh; display: grid; grid-template-rows: auto 1fr }
.app.drop-zone { gap: 0; padding: 0; border: 0; border-radius: 0 }
.app.dropping .board { outline: 3px dashed var(--primary); outline-offset: 4px }
.app > header { display: flex; align-items: center; justify-content: space-between; gap: 0.5rem 1.5rem; padding: 0.6rem 1.5rem; border-bottom: 1px solid var(--border) }
.app h1 { display: flex; align-items: center; gap: 0.5rem; margin: 0; font-size: 1.45rem }
.app h1 svg { color: var(--primary-text) }

header [role=tablist] { border: 0; box-shadow: none }
header [role=tab] { gap: 0.45rem; font-size: 0.95rem }
header [role=tab] b { display: grid; place-content: center; width: 1.4rem; height: 1.4rem; border: 1px dashed; border-radius: 50%; font-size: 0.75rem }
header [role=tab][aria-selected=true] b { border: 0; background: var(--primary); color: var(--primary-foreground) }

/* Notices go over the panel, so that they hide neither the figures nor Undo. */
.toasts { --toasts-inset: 4.25rem auto auto 0.5rem }

/* A refused length's warning lies over the top of the picture. It comes and goes in the middle of a
   click, so it mustn't move the controls. */
.refusals { position: sticky; top: 0.5rem; z-index: 2; place-self: start end; display: grid; gap: 0.4rem; max-width: 30rem; margin: 5.25rem 2rem 0 }
.refusals .alert { display: flex; align-items: center; gap: 0.5rem; box-shadow: 0 2px 12px #0004 }
.refusals p { flex: 1; margin: 0 }
.refusals p span { display: inline-block; max-width: 10rem; overflow: hidden; text-overflow: ellipsis; white-space: nowrap; vertical-align: bottom }

.app > main { display: grid }
.app > main > * { grid-area: 1 / 1 }
.stage { display: grid; grid-template-columns: 22rem minmax(0, 1fr); margin: 0; padding: 0 }
.pair { display: grid; grid-template-columns: repeat(2, minmax(0, 1fr)); align-items: start; gap: 0.75rem }
.next { margin-top: auto }
.panel { order: -1; display: flex; flex-direction: column; gap: 1.25rem; padding: 1.25rem 1.5rem; border-right: 1px solid var(--border) }
.panel h2 { font: 700 1.4rem/1.3 var(--font-heading) }
.work { display: grid; grid-template-columns: minmax(0, max(26rem, var(--board-height) * 4 / 3)); place-content: start center; gap: 0.65rem; padding: 0.9rem 1.5rem 0.5rem; background: var(--muted) }
.board { position: relative; overflow: hidden; border-radius: var(--radius); box-shadow: 0 1px 2px #0002, 0 6px 24px #0002 }

/* Sliders, and the bars over the one for retracing */

.slider { display: grid; gap: 0.3rem }
.slider > div:first-child { display: flex; justify-content: space-between; gap: 1rem }
.slider output { color: var(--primary-text); font-weight: 600; white-space: nowrap }
.slider small { color: var(--muted-foreground) }
.slider p { margin: 0 }
.slider input { width: 100%; margin: 0 }

.bars { display: flex; gap: 2px; height: 5.5rem; cursor: pointer }
.bars div { flex: 1; display: flex; flex-direction: column; justify-content: end; align-items: center; min-width: 0 }
.bars span { color: var(--muted-foreground); font-size: 0.7rem }
.bars i { width: 100%; min-height: 2px; border-radius: 3px 3px 0 0; background: color-mix(in srgb, var(--primary-text) 30%, transparent); transition: height 0.2s }
.bars .chosen span { color: var(--primary-text); font-weight: 700 }
.bars .chosen i { background: var(--primary-text) }

/* The figures */

.figures { display: flex; flex-wrap: wrap; align-items: center; gap: 0.25rem 2.25rem; min-height: 3.25rem; margin: 0 }
.figures dt { color: var(--muted-foreground); font-size: 0.8rem }
.figures dd { margin: 0; font: 1.4rem/1.2 var(--font-heading); font-variant-numeric: lining-nums tabular-nums }
.figures .lead dd { color: var(--primary-text); font-weight: 700 }
.obstacle { color: var(--muted-foreground) }

/* Drawing */

.paper { display: block; width: 100%; background: var(--paper); fill: none; stroke: var(--pencil); stroke-width: 330; stroke-linecap: round; stroke-linejoin: round }
.drawable { cursor: crosshair; touch-action: none; user-select: none }
.guides { stroke: #c9d6e8; stroke-width: 150 }
.pencil-0 { stroke: #33508f }
.pencil-1 { stroke: #b8482e }
.pencil-2 { stroke: #2f7a62 }
.pencil-3 { stroke: #b07d12 }
.pencil-4 { stroke: #8a4a8f }
.pencil-5 { stroke: #3b3733 }
.invitation { position: absolute; inset: 0; display: grid; place-content: center; margin: 0; color: #7d756a; font: italic 1.4rem var(--font-heading); pointer-events: none }

.toolbar { display: flex; flex-wrap: wrap; align-items: center; gap: 0.5rem 1rem }
.toolbar .row { --gap: 0.25rem; margin-inline-start: auto }
.inline { display: flex; align-items: center; gap: 0.5rem }
.inline select { width: auto }
.bring-back { justify-self: end }

.glimpse { position: relative; display: block; width: 100%; padding: 0; overflow: hidden; border-radius: var(--radius) }
.glimpse .cloth { max-height: max(9rem, 100dvh - 34rem) }
.glimpse span { position: absolute; inset: auto 0 0.6rem; display: flex; align-items: center; gap: 0.4rem; width: max-content; margin: auto; padding: 0.35rem 0.9rem; border-radius: 2rem; background: var(--retrace); color: #2b1d00; font-weight: 600; box-shadow: 0 2px 8px #0005; transition: scale 0.15s }
.glimpse:hover span { scale: 1.06 }

.opener { display: grid; gap: 0.3rem; text-align: center }
.opener small { color: var(--muted-foreground) }

.samples { display: grid; grid-template-columns: repeat(3, minmax(0, 1fr)); gap: 0.5rem }
.samples button { display: grid; gap: 0.2rem; padding: 0; background: none; font-size: 0.75rem; text-align: center }
.samples .paper { width: 100%; height: auto; border: 1px solid var(--border); border-radius: 0.4rem; stroke-width: 1000 }
.samples button:hover .paper, .samples [aria-pressed=true] .paper { outline: 2px solid var(--primary); outline-offset: -1px }

/* Repairs */

.repairs { stroke-width: 220 }
.repairs .gaps { stroke: var(--gap-mark); stroke-width: 2800 }
.repairs .overshoots { stroke: var(--overshoot-mark); stroke-width: 1900 }
.repairs .doubles { stroke: var(--double-mark); stroke-width: 1700 }
.repairs .removed { stroke: #d5382a }
.repairs .added { stroke: #0a7d4f; stroke-width: 300 }

/* A motif's marks, and its row */

.motif { touch-action: none; user-select: none }
.motif text { fill: currentColor; stroke: var(--paper); paint-order: stroke; font-weight: 700; text-anchor: middle }
.motif .entry { color: var(--entry) }
.motif .exit { color: var(--exit) }
.motif .mark { cursor: grab }
.motif .mark.held { cursor: grabbing }
.motif .grip { fill: currentColor; fill-opacity: 0.15; stroke: none }
.motif .spot { fill: currentColor; stroke: var(--paper) }
@media (pointer: coarse) { .motif .grip { stroke: transparent; stroke-width: 24px; vector-effect: non-scaling-stroke } }
.piled { stroke: var(--piled) }
.cloth .lines { stroke: var(--thread); stroke-opacity: 0.7 }

.repeats { display: grid; margin: 0 }
.repeats b { color: var(--primary-text); font: 700 1.4rem/1.3 var(--font-heading); font-variant-numeric: lining-nums }
.repeats small { color: var(--muted-foreground) }
.panel .segmented > button { flex: 1 }

/* Exporting */

.exports { display: grid; gap: 0.6rem }
.exports h3 { margin: 0; font-size: 1rem }
.exports small { color: var(--muted-foreground) }
.format { display: grid; grid-template-columns: 5.5rem 1fr; align-items: center; gap: 0.75rem }
.key { margin: 0; font-size: 0.8rem }

/* The pattern's lengths are ten-thousandths of an inch. Its rules name nothing outside it, so that
   they also reach its copies on the printed sheets. The room that's kept for text, lines and marks is
   set in src/output, so change that along with any size here. */
.pattern { display: block; fill: none; stroke-linecap: round; stroke-linejoin: round; font-family: var(--font-sans); text-anchor: middle }
.pattern.preview { width: 100%; aspect-ratio: 4 / 3; background: #dcd7cc }
.tile { fill: white; stroke: #8d8880 }
.tile-name { fill: #cfcac0; font-size: 5000px; font-weight: 700 }
#pattern .stitches { stroke: black; stroke-width: 220 }
#pattern .retraces { stroke: black; stroke-width: 520 }
#pattern .jumps { stroke: #c22a52; stroke-width: 180; stroke-dasharray: 700 800 }
#pattern .arrows { stroke: #2459c4; stroke-width: 130 }
#pattern .sign { fill: #2459c4; font-size: 1200px; dominant-baseline: central }
#pattern .start, #pattern .stop { fill: #c22a52; stroke: white; stroke-width: 100 }
#pattern .thread { fill: #c22a52; stroke: white; stroke-width: 400; paint-order: stroke; font-size: 1900px; font-weight: 700 }

/* Thread on cloth */

.cloth { display: block; width: 100%; background: var(--cloth); fill: none; stroke-linecap: round; stroke-linejoin: round }
.cloth .hollow { stroke: #0b1630; stroke-opacity: 0.13 }
.cloth .stitches { stroke: var(--thread) }
.cloth .retraces { stroke: var(--retrace) }
.cloth .holes { stroke: #1a2b4d }
.cloth .jumps, .cloth .starts { stroke: var(--jump) }
.cloth .unsewn { stroke: var(--thread); stroke-opacity: 0.3 }
.cloth .reach { fill: #ffffff0f; stroke: #a9bde2 }
.cloth text { fill: #d5e0f5; text-anchor: middle }
.cloth .needle { stroke: white; fill: #fff3 }

.transport { display: flex; align-items: center; gap: 1rem }
.transport input { flex: 1; min-width: 0 }
.progress { min-width: 10.5rem; text-align: right; font-variant-numeric: tabular-nums }

.legend { display: flex; flex-wrap: wrap; gap: 0.25rem 1.25rem; margin: 0; padding: 0; list-style: none; color: var(--muted-foreground); font-size: 0.8rem }
.legend li { display: flex; align-items: center; gap: 0.4rem; margin: 0 }
.legend li::before { content: ""; width: 1.75rem; height: 0.9rem; border-radius: 3px; background: var(--mark) center / var(--mark-size, 70% 2px) no-repeat, var(--ground) }
.legend.on-cloth { --ground: var(--cloth) }
.legend .stitches { --mark: linear-gradient(var(--thread) 0 0) }
.legend .retraces { --mark: linear-gradient(var(--retrace) 0 0); --mark-size: 70% 3px }
.legend .jumps { --mark: repeating-linear-gradient(90deg, var(--jump) 0 4px, transparent 0 8px) }
.legend .starts { --mark: radial-gradient(circle, var(--jump) 4px, transparent 4.5px); --mark-size: 100% 100% }
.legend.on-paper { --ground: var(--paper) }
.legend .kept { --mark: linear-gradient(var(--pencil) 0 0) }
.legend .gaps { --mark: radial-gradient(circle, var(--gap-mark) 6px, transparent 6.5px); --mark-size: 100% 100% }
.legend .overshoots { --mark: radial-gradient(circle, var(--overshoot-mark) 5px, transparent 5.5px); --mark-size: 100% 100% }
.legend .doubles { --mark: linear-gradient(var(--double-mark) 40%, #d5382a 0 60%, var(--double-mark) 0); --mark-size: 80% 10px }

/* On paper */

.sheets { display: none }

@page { margin: 0.4in }

@media print {
  .app:has(.sheets) { display: block; min-height: 0 }
  .app:has(.sheets) > :not(.sheets) { display: none }
  .sheets { display: block; color: black; background: white }
  .sheets section { width: 7.25in; margin: 0; padding: 0; border: 0; break-inside: avoid }
  .sheets section + section { break-before: page }
  .sheets header { display: flex; align-items: center; gap: 0.2in; height: 0.55in; padding: 0 0.125in; font-size: 8pt }
  .sheets b { font-size: 20pt }
  .sheets p { flex: 1; margin: 0 }
  .sheets svg { max-width: none }
  .ruler { flex: none; width: 1in; border: solid black; border-width: 0 1px 1px; text-align: center }
  .ruler.metric { width: 25mm }
}

/* On a phone or a tablet that's held upright, the picture goes above its controls. */

@media screen and (width < 56rem) {
  .app > header { flex-wrap: wrap; padding: 0.6rem 1rem 0 }
  header [role=tablist] { order: 1; flex-basis: 100%; justify-content: space-between; gap: 0 }
  .stage { grid-template-columns: minmax(0, 1fr); grid-template-rows: auto 1fr }
  .work { grid-template-columns: minmax(0, 1fr); padding: 0.75rem 1rem }
  .panel { order: 0; padding: 1rem; border: 0 }
  .toasts { --toasts-inset: auto auto 0.5rem 0.5rem }
  .glimpse { max-width: 24rem; margin-inline: auto }
}

@media screen and (width < 34rem) {
  header [role=tab] { flex-direction: column; gap: 0.1rem; height: auto; padding-block: 0.25rem; font-size: 0.8rem }
  .figures { justify-content: space-between; gap: 0.25rem 0.75rem }
  .figures dd { font-size: 1.05rem }
  .figures .total { display: none }
  .transport { flex-wrap: wrap; gap: 0.25rem 0.75rem }
  .progress { min-width: 8.75rem; font-size: 0.8rem }
}
