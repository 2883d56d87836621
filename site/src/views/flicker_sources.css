.flicker-sources { display: grid; grid-template-columns: minmax(0, 1fr); gap: 4px; font-variant-numeric: tabular-nums }
h3 { margin: 0; font-size: 13px; line-height: 18px }

/* It has room for two lines, so that on a phone the buttons below don't move as it changes. */
p { min-height: 2lh; margin: 0; color: var(--muted-foreground); font-size: 12px }

.lines { --row-background: var(--panel); margin: 0; padding: 0; border: 0; background: none }
.lines :global(table) { width: 100%; min-width: 0; table-layout: fixed; font-size: 13px }
.lines :global(:is(th, td)) { height: 26px; min-width: 0; padding: 0 2px; background: var(--panel); vertical-align: middle }
.lines :global(td:first-child) { overflow-wrap: anywhere; white-space: normal }
.lines :global(th:nth-child(2)) { width: 80px }
.lines :global(th:nth-child(3)) { width: 108px }
.lines :global(tbody tr:last-child td) { font-weight: 650 }
