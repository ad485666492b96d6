@import "stet/look";

@palette { color: #33508f; gray: warm }

:root {
  --font-heading: "Iowan Old Style", "Palatino Linotype", Palatino, Georgia, serif;
  --radius: 0.6rem;

  /* Paper and cloth look the same in light and dark. */
  --paper: #fdfaf2;
  --pencil: #3b3733;
  --cloth: #2c4573;
  --thread: #f8f1df;
  --retrace: #ffb938;
  --jump: #ff8aa1;
}

/* The figures */

.figures { display: flex; flex-wrap: wrap; align-items: center; gap: 0.25rem 2.25rem; min-height: 3.25rem; margin: 0 }
.figures dt { color: var(--muted-foreground); font-size: 0.8rem }
.figures dd { margin: 0; font: 1.4rem/1.2 var(--font-heading); font-variant-numeric: lining-nums tabular-nums }
.figures .lead dd { color: var(--primary-text); font-weight: 700 }
.obstacle { color: var(--muted-foreground) }

/* Thread on cloth */

.cloth { display: block; width: 100%; background: var(--cloth); fill: none; stroke-linecap: round; stroke-linejoin: round }
.cloth .hollow { stroke: #0b1630; stroke-opacity: 0.13 }
.cloth .stitches { stroke: var(--thread) }
.cloth .retraces { stroke: var(--retrace) }
.cloth .holes { stroke: #1a2b4d }
.cloth .jumps, .cloth .starts { stroke: var(--jump) }
