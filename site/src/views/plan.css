.plan { position: relative; min-height: 0; overflow: hidden; user-select: none }

.layer { position: absolute; inset: 0; width: 100%; height: 100%; will-change: transform }
.grid { fill: none; stroke: rgb(40 40 70 / 0.09) }

.compass, .scale { position: absolute; pointer-events: none; font-size: 12px }

.compass {
  top: 10px;
  right: 10px;
  display: flex;
  align-items: center;
  gap: 4px;
  padding: 0 12px 0 2px;
  border-radius: 24px;
  background: rgb(20 24 36 / 0.85);
}

.compass svg { width: 44px; height: 44px }
.compass p { margin: 0; font-variant-numeric: tabular-nums }
.compass text { fill: #c6cde0; font-size: 12px; text-anchor: middle }
.rim { fill: none; stroke: #7d88a6; stroke-width: 1.5 }
.sun { fill: var(--sun) }

.scale {
  bottom: 10px;
  left: 12px;
  border: 2px solid #1d2133;
  border-top: 0;
  background: rgb(255 250 235 / 0.6);
  color: #1d2133;
  text-align: center;
  white-space: nowrap;
}
