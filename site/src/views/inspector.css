.inspector { display: grid; gap: 8px; background: var(--panel); outline: none }
.inspector:focus-visible { border-radius: 3px; outline: 2px solid var(--sun); outline-offset: 4px }

/* What's selected stays in sight, however long the table above it is. */
.has-selection { position: sticky; bottom: -14px; z-index: 3; padding-bottom: 14px }

/* A house's details are as tall as their settings and a line of their table, and grow only into
   spare room. They scroll to the rest, by a bar that's in the panel's padding. */
@media (min-width: 861px) {
  .has-house {
    flex: 1 0 auto;
    grid-template-columns: 100cqw;
    align-content: start;
    max-height: 45%;
    margin-inline: -4px -14px;
    padding-left: 4px;
    overflow: hidden auto;
    scrollbar-width: thin;
    box-shadow: 0 -1px var(--line);
  }

  .has-house:focus-visible { outline-offset: -2px }
  .below { height: 10px }
  .below > :global(*) { padding-bottom: 14px }
}

@media (max-width: 860px) {
  .has-selection { position: static; order: -1; border-bottom: 1px solid var(--line) }
}

header { display: flex; align-items: center; justify-content: space-between; height: 28px }
h2 { margin: 0; overflow: hidden; font-size: 14px; text-overflow: ellipsis; white-space: nowrap }

.fields { display: grid; grid-template-columns: repeat(3, minmax(0, 1fr)); align-items: end; gap: 8px }
.fields .note { grid-column: span 2; padding-bottom: 7px }
label { gap: 2px; color: var(--muted-foreground); font-size: 12px; font-weight: 400 }
.beside { display: flex; flex-direction: row; align-items: center; gap: 8px }
input, select { width: 100%; min-width: 0; color: var(--foreground) }
input:invalid { border-color: var(--flicker) }

.note { margin: 0; color: var(--muted-foreground); font-size: 12px }
.passes { display: flex; flex-wrap: wrap; gap: 6px; min-width: 0 }
.passes button { gap: 0; max-width: 100%; white-space: pre }
.passes span { overflow: hidden; text-overflow: ellipsis; white-space: nowrap }
