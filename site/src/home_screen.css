h2 a, .results a { color: inherit; font-weight: 600; text-decoration: none }
h2 a:hover, .results a:hover { text-decoration: underline }
.results li { position: relative; align-items: center }
.results li > * { align-self: center }
.results small { white-space: normal }
.results a::after { content: ""; position: absolute; inset: 0 }
.results b { min-width: 4.5rem; font-size: 1.35rem; text-align: end; white-space: nowrap; font-variant-numeric: tabular-nums }
a.button { max-width: 100%; white-space: normal }
h2 :global(svg) { display: inline; color: var(--primary-text); vertical-align: -0.15em }
