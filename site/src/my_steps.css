/* The controls are large, since they're used on a phone straight after a drill. */
li { flex-wrap: wrap; align-items: center; min-height: 4rem }
li > strong { flex: 1 1 8rem; font-size: 1.05rem; font-weight: 600; overflow-wrap: anywhere }
form { flex: 0 1 22rem; justify-content: end }
button, .input { min-height: 2.75rem }
form > .input { flex: 1 1 4rem }
input { min-width: 0; font-size: 1.15rem; text-align: end; font-variant-numeric: tabular-nums }
.reported { display: inline-flex; align-items: center; gap: 0.4rem; font-size: 1.15rem; font-weight: 600 }
.reported :global(svg) { color: var(--good) }
