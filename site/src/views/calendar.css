.calendar { display: flex; flex: 1; align-items: center; justify-content: center; gap: 6px 18px }

.day { display: flex; align-items: center; gap: 2px }
.day input { width: 138px }

.year { position: relative; flex: 1; min-width: 200px; max-width: 480px; border-radius: 3px }
.year:has(:focus-visible) { outline: 2px solid var(--sun); outline-offset: 2px }
.year svg { display: block; width: 100%; height: 28px }

.shaded { fill: #56618a }
.over { fill: var(--flicker) }
.base { stroke: #56618a; stroke-width: 0.5 }
.planned { fill: var(--stop) }
.open { fill: #fff }

.caption { width: 84px; margin-left: -8px; color: var(--muted-foreground); font-size: 11px; line-height: 1.25 }

.months { display: flex; color: var(--muted-foreground); font-size: 10px; line-height: 12px }
.months span { flex: 1; text-align: center }

@media (max-width: 1180px) {
  .caption { display: none }
}

@media (max-width: 1000px) {
  .calendar { order: 1; flex-basis: 100%; gap: 8px }
  .year { min-width: 100px }
}
