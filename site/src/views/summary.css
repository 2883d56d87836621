.summary { display: grid; gap: var(--panel-gap) }
p, dl, dd { margin: 0 }

/* Any larger, and it would wrap beside a scroll bar. */
.verdict { display: flex; align-items: center; gap: 8px; color: var(--spared); font-size: 14px; font-weight: 650 }
.verdict.over { color: var(--flicker) }

/* While a stop is selected, the headline stays in sight however far the panel is scrolled. This is
   for any screen that app.css doesn't call narrow. */
@media (min-width: 861px) {
  /* What's sticky can't leave its parent's box. So the summary gives up its own, and its rows become
     the panel's, which mustn't shrink them. */
  .pinned { display: contents }
  .pinned > :global(*) { flex: none }

  /* The padding hides what scrolls under the headline, and the margin takes it back, so nothing moves. */
  .pinned .verdict {
    --under: 6px;

    position: sticky;
    top: calc(-1 * var(--panel-padding));
    z-index: 3;
    margin: calc(-1 * var(--panel-padding)) calc(-1 * var(--ring-room)) calc(-1 * var(--under));
    padding: var(--panel-padding) var(--ring-room) var(--under);
    background: var(--panel);
  }
}

dl { display: grid; grid-template-columns: 1.25fr 1fr; gap: 8px }
dl > div { display: block; padding: 8px 10px; border-radius: var(--radius); background: var(--chrome) }
dt, dd, .blanket { color: var(--muted-foreground); font-size: 12px; font-weight: 400 }
.figure { color: var(--foreground); font-size: 21px; font-weight: 650; line-height: 1.3; font-variant-numeric: tabular-nums }

/* year_button.css makes Propose the year as wide as the first of these columns. */
.buttons { display: grid; grid-template-columns: 1.25fr 1fr; gap: 8px }

/* A proposal's progress is taller than this line's words, and spreads into the gaps around it. */
.line { display: flex; align-items: center; gap: 8px; min-height: 1lh; outline: none; font-size: 12px }
.line > :global(:not(p)) { margin-block: -8px }
