/* Reversing the row makes it start scrolled to the latest drill. */
.scroller { display: flex; flex-direction: row-reverse; overflow-x: auto }
.totals { display: flex; flex: 1 0 auto; margin: 0; padding: 0.5rem 0; list-style: none }
li { flex: 1 0 auto; width: 3.25rem; max-width: 10rem; margin: 0 }
a { display: grid; color: inherit; text-align: center; text-decoration: none }
a:hover { background: var(--muted) }
.plot { position: relative; height: 11rem; margin-bottom: 0.35rem; border-bottom: 1px solid var(--input) }
i { position: absolute; inset: auto 28% 0; border-radius: 3px 3px 0 0; background: color-mix(in oklab, var(--calm) 50%, transparent); print-color-adjust: exact }
.is-over i { background: light-dark(#c62f3a, #e5484d) }
.target { position: absolute; inset-inline: 0; border-top: 2px dashed var(--foreground) }
small { color: var(--muted-foreground); font-size: 0.75rem; white-space: nowrap }
