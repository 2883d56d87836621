.tools { position: absolute; top: 10px; left: 10px; display: flex; gap: 6px }
.tools button { border-color: transparent; background: rgb(20 24 36 / 0.88); color: #fff }
.tools button:hover { background: #343d58 }
.tools button[aria-pressed="true"] { background: var(--sun); color: #1d2133 }

.hint {
  position: absolute;
  top: 60px;
  left: 50%;
  translate: -50%;
  margin: 0;
  padding: 6px 14px;
  border-radius: 16px;
  background: rgb(20 24 36 / 0.88);
  white-space: nowrap;
  pointer-events: none;
}

.compass, .scale { position: absolute; pointer-events: none; font-size: 12px }

.compass {
  top: 10px;
  right: 10px;
  display: flex;
  align-items: center;
  gap: 4px;
  padding: 0 12px 0 2px;
  border-radius: 24px;
  background: rgb(20 24 36 / 0.85);
}

.compass svg { width: 44px; height: 44px }
.compass p { margin: 0; font-variant-numeric: tabular-nums }
.compass text { fill: #c6cde0; font-size: 12px; text-anchor: middle }
.rim { fill: none; stroke: #7d88a6; stroke-width: 1.5 }
.sun { fill: var(--sun) }

.scale {
  bottom: 10px;
  left: 12px;
  border: 2px solid #1d2133;
  border-top: 0;
  background: rgb(255 250 235 / 0.6);
  color: #1d2133;
  text-align: center;
  white-space: nowrap;
}

@media (max-width: 480px) {
  .compass { padding: 0 }
  .compass p { display: none }
}
