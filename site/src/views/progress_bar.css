.progress { display: grid; flex: 1; gap: 3px; min-width: 0; font-size: 11px; font-variant-numeric: tabular-nums; white-space: nowrap }
progress { width: 100%; min-width: 0; height: 6px }
