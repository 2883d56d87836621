.homes { flex: none }
.homes :global(th:nth-child(2)) { width: 132px }
.homes :global(th:nth-child(3)) { width: 76px }

.name { display: block; overflow: hidden; text-overflow: ellipsis; white-space: nowrap }

.meter { display: flex; align-items: center; justify-content: end; gap: 4px }
.minutes { min-width: 48px; font-variant-numeric: tabular-nums }
.over .minutes { color: var(--flicker); font-weight: 650 }

.bars { position: relative; width: 72px; height: 6px }
.bars span { position: absolute; inset-block: 0; left: 0; border-radius: 3px }
.unstopped { background: #3a445f }
.left { background: var(--spared); transition: width 0.2s }
.over .left { background: var(--flicker) }
.bars .mark { inset-block: -3px; width: 2px; margin-left: -1px; background: #fff }
