.over-dates { width: 100%; padding-inline: 10px; background: var(--chrome); color: var(--muted-foreground); font-size: 13px; font-weight: 400 }
.over-dates span { flex: 1; overflow: hidden; text-align: start; text-overflow: ellipsis; white-space: nowrap }
.over-dates.over { color: var(--flicker); font-weight: 650 }

/* Only the dates scroll, so the heading and Close stay in sight. */
.date-list { width: min(640px, 94vw); max-width: none }
ul { max-height: 55dvh; margin: 0; padding: 0 4px; overflow-y: auto; list-style: none }
li { display: flex; align-items: baseline; gap: 12px; padding: 8px 0; border-top: 1px solid var(--line) }
li button { flex: none; font-variant-numeric: tabular-nums }
li span { min-width: 0; overflow-wrap: anywhere }
