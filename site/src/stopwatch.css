.stopwatch { min-width: 6.25rem; min-height: 2.75rem; font-variant-numeric: tabular-nums }
.is-running :global(svg) { fill: currentColor }
.stopwatch.is-running { background: var(--high-visibility); color: #151c28; font-size: 1.1rem; font-weight: 700 }
