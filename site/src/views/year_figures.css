.year-figures { display: grid; grid-template-columns: minmax(0, 1fr); gap: 10px }

.year-homes { --row-background: var(--panel); margin: 0; padding: 0; border: 0; background: none }
.year-figures :global(table) { width: 100%; min-width: 0; table-layout: fixed; font-size: 13px }
.year-figures :global(:is(th, td)) { height: 32px; min-width: 0; padding: 0 2px; background: var(--panel); vertical-align: middle }

.name { display: block; overflow: hidden; text-overflow: ellipsis; white-space: nowrap }

input { width: 56px; min-width: 0; height: 26px; min-height: 0; padding: 0 8px; text-align: right }
input:invalid { border-color: var(--flicker) }
