.held-up { color: var(--primary-text); font-weight: 650 }
.history { display: flex; gap: 1%; width: min(15rem, 48vw); max-width: 100% }
.history.is-dense { gap: 0 }
i { flex: 0 1 1.15rem; height: 1.15rem; border-radius: 3px; background: color-mix(in oklab, var(--calm) 22%, transparent); print-color-adjust: exact }
.is-dense i { border-radius: 0 }
i.is-critical { background: var(--critical) }
i.is-absent { background: none }
