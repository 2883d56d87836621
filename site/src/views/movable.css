.movable { outline: none; cursor: move }
.movable:hover :global(.halo) { fill: rgb(255 255 255 / 0.3) }

.movable[aria-pressed="true"] :global(.halo),
.movable:focus-visible :global(.halo) {
  fill: rgb(255 255 255 / 0.45);
  stroke: #1d2133;
  stroke-width: 1.5;
  stroke-dasharray: 4 3;
}

.crowded:not(:hover, :focus, [aria-pressed="true"]) :global(:is(.name, .tally)) { display: none }
