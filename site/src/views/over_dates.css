.over-dates { width: 100%; height: 82px; padding: 0 10px; background: var(--chrome); color: var(--muted-foreground); font-size: 13px; font-weight: 400 }
.lines { flex: 1; min-width: 0; line-height: 18px; text-align: start }
.lines span { display: block; overflow: hidden; text-overflow: ellipsis; white-space: nowrap }
.lines .over { color: var(--flicker); font-weight: 650 }

/* Each list scrolls by itself, so all three headings and Close stay in sight. */
.date-list { width: min(640px, 94vw); max-width: none; max-height: 88dvh }
.date-list[open] { display: flex; flex-direction: column }
.kinds { display: grid; grid-template-rows: repeat(3, auto minmax(0, max-content)); gap: 6px; min-height: 0 }
h3 { margin: 6px 0 0; font-size: 14px }
ul { margin: 0; padding: 0 4px; overflow-y: auto; list-style: none }
li { display: flex; align-items: baseline; gap: 12px; padding: 8px 0; border-top: 1px solid var(--line) }
li button { flex: none; font-variant-numeric: tabular-nums }
li span { min-width: 0; overflow-wrap: anywhere }

/* There's no room for that on a phone that's on its side. */
@media (max-height: 560px) {
  .kinds { display: block; overflow-y: auto }
}
