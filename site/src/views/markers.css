text { text-anchor: middle; font-weight: 600 }

.name {
  font-size: 12px;
  fill: #1d2133;
  stroke: rgb(255 250 235 / 0.75);
  stroke-width: 3px;
  stroke-linejoin: round;
  paint-order: stroke;
}

.halo { fill: transparent }

.foot { fill: #262447; opacity: 0.6 }
.mast, .rotor { fill: #fff; stroke: #39405a; paint-order: stroke; stroke-linejoin: round }
.mast { stroke-width: 1.5 }
.rotor { stroke-width: 0.09 }
.turbine:not([data-motion="turning"]) .rotor { fill: var(--stop) }

.walls, .roof { stroke: #2b2a3f; stroke-width: 1.2; stroke-linejoin: round }
.walls { fill: #fffaf0 }
.roof { fill: #4a4e6b }
.over .roof { fill: #b92f1d }
.window { fill: var(--sun) }

.glow { fill: none }
.spared .glow { fill: var(--spared); opacity: 0.85 }

/* This pulses gently, far below the rate at which flashing can harm anyone. */
.flickering .glow { fill: #ff5a43; animation: pulse 0.67s ease-in-out infinite alternate }

@keyframes pulse {
  to { opacity: 0.4 }
}

@media (prefers-reduced-motion: reduce) {
  .flickering .glow { animation: none }
}

.tally rect { fill: #17604f }
.over .tally rect { fill: #b92f1d }
.tally text { fill: #fff; font-size: 10.5px; font-variant-numeric: tabular-nums }
