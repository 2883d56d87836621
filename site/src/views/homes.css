.homes { --row-background: var(--panel); flex: none; border: 0; background: none; font-size: 13px }
.homes :global(th), .homes :global(td) { height: 32px; padding: 2px 4px; background: var(--panel) }

.name { display: block; max-width: 100px; overflow: hidden; text-overflow: ellipsis; white-space: nowrap }

.meter { display: flex; align-items: center; justify-content: end; gap: 4px }
.minutes { min-width: 46px; font-variant-numeric: tabular-nums }
.over .minutes { color: var(--flicker); font-weight: 650 }

.bars { position: relative; width: 76px; height: 6px }
.bars span { position: absolute; inset-block: 0; left: 0; border-radius: 3px }
.unstopped { background: #3a445f }
.left { background: var(--spared); transition: width 0.2s }
.over .left { background: var(--flicker) }
.bars .mark { inset-block: -3px; width: 2px; margin-left: -1px; background: #fff }

input { width: 54px; height: 26px; min-height: 0; padding: 0 8px; text-align: right }
input:invalid { border-color: var(--flicker) }
