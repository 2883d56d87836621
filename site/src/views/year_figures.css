.year-figures { display: grid; grid-template-columns: minmax(0, 1fr); gap: 10px; font-variant-numeric: tabular-nums }
p, dl, dd { margin: 0 }
.state, dt { color: var(--muted-foreground); font-size: 12px; font-weight: 400 }

dl { display: grid; grid-template-columns: 1.25fr 1fr; gap: 8px }
dl > div { display: block; padding: 8px 10px; border-radius: var(--radius); background: var(--chrome) }
dd { color: var(--foreground); font-size: 17px; font-weight: 650 }

.year-homes :global(td) { --cell-height: 50px }
.year-homes :global(th:nth-child(2)) { width: 126px }
.year-homes :global(th:nth-child(3)) { width: 96px }

.year-homes span { display: block; overflow: hidden; line-height: 26px; text-overflow: ellipsis; white-space: nowrap }
small { display: block; min-height: 16px; color: var(--muted-foreground); font-size: 11px; line-height: 16px; white-space: normal }
small.over { color: var(--flicker) }
