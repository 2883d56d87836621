.flicker-sources { display: grid; grid-template-columns: minmax(0, 1fr); gap: 4px; font-variant-numeric: tabular-nums }
h3 { margin: 0; font-size: 13px; line-height: 18px }

/* It has room for two lines, so that on a phone the buttons below don't move as it changes. */
p { min-height: 2lh; margin: 0; color: var(--muted-foreground); font-size: 12px }

.lines { --cell-height: 26px }
.lines :global(td:first-child) { overflow-wrap: anywhere; white-space: normal }
.lines :global(th:nth-child(2)) { width: 80px }
.lines :global(th:nth-child(3)) { width: 108px }
.lines :global(tbody tr:last-child td) { font-weight: 650 }
