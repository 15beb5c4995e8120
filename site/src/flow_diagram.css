.diagram {
  overflow-x: auto; padding: 1.25rem; border: 1px solid var(--border); border-radius: var(--radius);
  background: radial-gradient(var(--border) 1px, transparent 1px) 0 0 / 14px 14px, var(--muted);
}
.diagram > div { position: relative; margin-inline: auto }
.diagram > div > svg { position: absolute; inset: 0 }
.line { fill: none; stroke: var(--muted-foreground); stroke-width: 1.5 }
.arrow { fill: var(--muted-foreground) }
.box { position: absolute; display: grid }
.box > :global(*) {
  display: grid; align-content: center; gap: 2px; min-width: 0; padding: 4px 10px; overflow: hidden;
  border: 1px solid var(--input); border-radius: var(--radius); background: var(--card);
  font-size: 13px; line-height: 1.2; text-align: start; white-space: normal;
}
.box :global(strong) {
  display: -webkit-box; -webkit-box-orient: vertical; -webkit-line-clamp: 3;
  overflow: hidden; overflow-wrap: anywhere; font-weight: 600;
}
.box :global(small) { overflow: hidden; text-overflow: ellipsis; white-space: nowrap; color: var(--muted-foreground); font-size: 12px }
