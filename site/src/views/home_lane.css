.name { overflow: hidden; color: var(--muted-foreground); text-overflow: ellipsis }

.lane { position: relative; height: 21px; overflow: clip; cursor: col-resize; touch-action: pan-y }

.band { top: 5px; bottom: 5px; border-radius: 2px }
.flicker { background: var(--flicker) }
.spared { background: var(--spared) }
