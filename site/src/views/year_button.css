.year-button { display: flex; align-items: center; gap: 8px; outline: none }
.year-button > :first-child { flex: 0 0 calc((100% - 8px) * 1.25 / 2.25) }

.progress { display: grid; flex: 1; gap: 3px; min-width: 0; font-size: 11px; font-variant-numeric: tabular-nums; white-space: nowrap }
progress { width: 100%; min-width: 0; height: 6px }
