.plan { position: relative; min-height: 0; overflow: hidden; user-select: none; touch-action: none }

.layer { position: absolute; inset: 0; width: 100%; height: 100%; will-change: transform }
.grid { fill: none; stroke: rgb(40 40 70 / 0.09) }

.top { cursor: grab }
.top.placing { cursor: crosshair }
