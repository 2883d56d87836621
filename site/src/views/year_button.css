.year-button { display: flex; align-items: center; gap: 8px; outline: none }
.year-button > :first-child { flex: 0 0 calc((100% - 8px) * 1.25 / 2.25) }
