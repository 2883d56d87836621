.inspector { display: grid; grid-template-columns: minmax(0, 1fr); gap: 8px; background: var(--panel); outline: none }
.inspector:focus-visible { border-radius: 3px; outline: 2px solid var(--sun); outline-offset: 4px }

.has-selection { padding-bottom: var(--panel-padding) }

/* What's selected stays in sight, however long the table above it is, and leaves most of the panel
   uncovered. It scrolls to the rest. This is for any screen that app.css doesn't call narrow. */
@media (min-width: 861px) {
  .has-selection {
    position: sticky;
    bottom: calc(-1 * var(--panel-padding));
    z-index: 3;
    flex: none;
    grid-auto-rows: max-content;
    max-height: 45%;
    margin-inline: calc(-1 * var(--ring-room));
    padding-inline: var(--ring-room);
    overflow: hidden auto;
    scrollbar-width: thin;
    box-shadow: 0 -1px var(--line);
  }

  .has-selection:focus-visible { outline-offset: -2px }

  /* A house's details grow only into spare room. Their scroll bar is in the panel's padding, and cqw
     may not allow for the panel's own. */
  .has-house { flex-grow: 1; grid-template-columns: min(100cqw, 100%); margin-right: calc(-1 * var(--panel-padding)) }

  /* A house's table spills out of this box, so it's scrolled to, and doesn't make the details taller.
     With the padding below it, the box is just tall enough to show the table's heading. */
  .below { height: 10px }

  /* The details' own padding doesn't follow what spills out. */
  .below > :global(*) { padding-bottom: var(--panel-padding) }
}

@media (max-width: 860px) {
  .has-selection { order: -1; border-bottom: 1px solid var(--line) }
}

header { display: flex; align-items: center; justify-content: space-between; min-height: 28px }
header button { flex: none }
h2 { margin: 0; font-size: 14px; overflow-wrap: anywhere }

.fields { display: grid; grid-template-columns: repeat(3, minmax(0, 1fr)); align-items: end; gap: 8px }
.fields .note { grid-column: span 2; padding-bottom: 7px }
label { gap: 2px; color: var(--muted-foreground); font-size: 12px; font-weight: 400 }
.beside { display: flex; flex-direction: row; align-items: center; gap: 8px }
input, select { width: 100%; min-width: 0; color: var(--foreground) }
input:invalid { border-color: var(--flicker) }

.note { margin: 0; color: var(--muted-foreground); font-size: 12px }
.passes { display: flex; flex-wrap: wrap; gap: 6px; min-width: 0 }
.passes button { gap: 0; max-width: 100%; height: auto; padding-block: 2px; white-space: pre }
.passes span { text-align: start; white-space: normal; overflow-wrap: anywhere }
