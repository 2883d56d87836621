.year-button { display: flex; align-items: center; gap: 8px; outline: none }

/* This is as wide as Propose stops, whose column is set by .buttons in summary.css. */
.year-button > :first-child { flex: 0 0 calc((100% - 8px) * 1.25 / 2.25) }
