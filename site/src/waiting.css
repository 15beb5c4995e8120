.report-progress { display: grid; gap: 0.5rem }
.pips { display: flex; gap: 3px }
.pips span { flex: 1; height: 0.5rem; border-radius: 2px; background: var(--border) }
.pips .is-filled { background: var(--good) }
div.is-reported { border-color: var(--good); background: color-mix(in oklab, var(--good) 9%, var(--card)) }
div.is-awaited { border-style: dashed }
small :global(svg) { display: inline; margin-inline-end: 0.2rem; vertical-align: -0.15em }
.is-reported :global(svg) { color: var(--good) }
.handovers small { white-space: normal }
