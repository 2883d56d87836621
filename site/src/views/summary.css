.summary { display: grid; gap: 10px }
p, dl, dd { margin: 0 }

/* Any larger, and it would wrap beside a scroll bar. */
.verdict { display: flex; align-items: center; gap: 8px; color: var(--spared); font-size: 14px; font-weight: 650 }
.verdict.over { color: var(--flicker) }

/* While a stop is selected, the headline stays in sight however far the panel is scrolled. */
@media (min-width: 861px) {
  .pinned { display: contents }
  .pinned > :global(*) { flex: none }
  .pinned .verdict { position: sticky; top: -14px; z-index: 3; margin: -14px -4px -6px; padding: 14px 4px 6px; background: var(--panel) }
}

dl { display: grid; grid-template-columns: 1.25fr 1fr; gap: 8px }
dl > div { display: block; padding: 8px 10px; border-radius: var(--radius); background: var(--chrome) }
dt, dd, .blanket { color: var(--muted-foreground); font-size: 12px; font-weight: 400 }
.figure { color: var(--foreground); font-size: 21px; font-weight: 650; line-height: 1.3; font-variant-numeric: tabular-nums }

.buttons { display: grid; grid-template-columns: 1.25fr 1fr; gap: 8px }

/* A proposal's progress is taller than this line's words, and spreads into the gaps around it. */
.line { display: flex; align-items: center; gap: 8px; min-height: 1lh; outline: none; font-size: 12px }
.line > :global(:not(p)) { margin-block: -8px }
