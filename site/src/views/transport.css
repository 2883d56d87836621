.transport { display: flex; flex-wrap: wrap; align-items: center; gap: 4px 10px; padding: 6px 12px }

.play { border-radius: 50% }
.clock { width: 76px; font-size: 22px; font-weight: 650; font-variant-numeric: tabular-nums }

.legend { display: flex; flex-wrap: wrap; gap: 2px 14px; margin: 0; padding: 0; list-style: none; font-size: 12px }
.legend li { display: flex; align-items: center; gap: 6px; margin: 0; color: var(--muted-foreground) }
.legend li::before { content: ""; width: 14px; height: 10px; border-radius: 2px; background: var(--key) }

.key-shadow { --key: linear-gradient(rgb(255 122 102 / 0.25) 8px, var(--flicker) 8px) }
.key-stop { --key: var(--stop) }
.key-slowing { --key: var(--hatching), var(--stop) }
.key-flicker { --key: var(--flicker) }
.key-spared { --key: var(--spared) }

.zoom { display: flex; align-items: center; gap: 2px; margin-left: auto }
.zoom input { width: min(160px, 28vw); margin-right: 8px }

@media (max-width: 860px) {
  .legend { order: 1; width: 100% }
}
