.totals { display: flex; margin: 0; padding: 0.5rem 0; overflow-x: auto; list-style: none }
li { flex: 1 0 3.25rem; max-width: 7.5rem; margin: 0 }
a { display: grid; color: inherit; text-align: center; text-decoration: none }
a:hover { background: var(--muted) }
.plot { position: relative; height: 11rem; margin-bottom: 0.35rem; border-bottom: 1px solid var(--input) }
i { position: absolute; inset: auto 22% 0; border-radius: 3px 3px 0 0; background: color-mix(in oklab, var(--calm) 50%, transparent); print-color-adjust: exact }
.is-over i { background: light-dark(#8f1d1d, #e5484d) }
.target { position: absolute; inset-inline: 0; border-top: 2px dashed var(--foreground) }
small { color: var(--muted-foreground); font-size: 0.75rem; white-space: nowrap }
