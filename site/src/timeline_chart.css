.timeline { --label: 15rem; --figure: 4rem; --gutter: 1rem; font-variant-numeric: tabular-nums }
.lanes { position: relative; border-block: 1px solid var(--border) }

/* Every row is as tall as the tallest, so that the lines behind them can be drawn by row number. */
ol { display: grid; grid-auto-rows: 1fr; margin: 0; padding: 0; list-style: none }
li.lane { min-height: 3rem; padding-block: 0.25rem }
.lane {
  position: relative; display: grid; align-items: center; margin: 0;
  grid-template-columns: var(--label) 1fr calc(var(--figure) + var(--gutter)) var(--figure);
}
li.lane:hover { background: color-mix(in oklab, var(--foreground) 4%, transparent) }
.label { display: grid; padding-inline-end: 0.75rem; line-height: 1.25 }
small > * { white-space: nowrap }
strong { font-weight: 400 }
small, .axis, .legend { color: var(--muted-foreground); font-size: 0.8rem }
.track { position: relative; grid-column: 2; height: 1.25rem }
.track > * { position: absolute; inset-block: 0 }
.took, .slack { text-align: end; white-space: nowrap }
.axis { height: 1.75rem }
.axis .track > span { translate: -50% }

.bar { min-width: 3px; border-radius: 3px; background: var(--calm) }
.spare { background: var(--hatching) }
.track > .spare { inset-block: 0.3rem }
.is-critical .bar, .bar.is-critical { background: var(--critical) }
.is-critical strong, .is-critical .took { font-weight: 650 }
.is-critical .slack { color: var(--primary-text); font-weight: 650 }

/* The stripes and the outline keep these clear on a bar of either color, and on paper. */
.over {
  min-width: 4px; border: 1px solid var(--foreground); border-radius: 0 3px 3px 0;
  background: repeating-linear-gradient(45deg, var(--foreground) 0 2px, transparent 2px 5px);
}
.track > .deadline, .legend .deadline { width: 3px; background: var(--foreground); box-shadow: 0 0 0 1px var(--background) }
.track > .deadline { inset-block: -0.2rem; translate: -50% }
.deadline::before {
  content: ""; position: absolute; top: -0.2rem; left: 50%; width: 0.7rem; height: 0.45rem; translate: -50%;
  background: inherit; clip-path: polygon(0 0, 100% 0, 50% 100%);
}
.legend .deadline { position: relative; height: 0.9rem; margin-inline: 0.25rem }
.track > .is-beyond, .legend .is-beyond { width: 0.6rem; clip-path: polygon(0 15%, 100% 50%, 0 85%) }
.track > .is-beyond { translate: -100% }
.is-beyond::before { display: none }
.note { color: var(--foreground) }
.note.is-missed { font-weight: 650 }

svg {
  position: absolute; left: var(--label); height: 100%; overflow: visible;
  width: calc(100% - var(--label) - 2 * var(--figure) - var(--gutter));
}
path { fill: none; vector-effect: non-scaling-stroke }
.grid { stroke: var(--border) }
.target { stroke: var(--foreground); stroke-width: 1.5; stroke-dasharray: 4 4 }
.handoff { stroke: var(--calm) }
.handoff.is-critical { stroke: var(--critical); stroke-width: 2 }

.legend { display: flex; flex-wrap: wrap; gap: 0.25rem 1.25rem; margin-top: 0.75rem }
.legend span { display: inline-flex; align-items: center; gap: 0.4rem }
.legend i { width: 1.25rem; height: 0.7rem }
.legend .target-key { width: 0; height: 1rem; border-left: 2px dashed var(--foreground) }
i { print-color-adjust: exact }

/* On a phone, each bar gets the whole width, under its step's name. */
@media (max-width: 48rem) {
  .timeline { font-size: 0.85rem }
  li.lane { min-height: 4.25rem }
  .lane { grid-template-columns: minmax(0, 1fr) 3rem 3rem; align-content: center; row-gap: 0.25rem }
  .track { grid-area: 2 / 1 / 3 / 4; height: 0.9rem }
  .track > .spare { inset-block: 0.15rem }
  .track:has(.deadline) { margin-top: 0.3rem }
  .took { grid-column: 2 }
  .took, .slack { margin-inline-end: -2px; padding-inline-end: 0.4rem; background: var(--background) }
  .axis { height: 3rem }
  .axis .track { margin-bottom: 0.25rem }
  .axis .track > span:first-child { translate: 0 }
  svg { left: 0; width: 100% }
  .handoff { display: none }
  .grid, .target { opacity: 0.5 }
}
