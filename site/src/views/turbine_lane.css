.track { margin-bottom: 3px }
.name { overflow: hidden; font-weight: 650; text-overflow: ellipsis }

.lane {
  position: relative;
  height: 30px;
  overflow: clip;
  border-radius: 5px;
  background: rgb(255 255 255 / 0.05);
  cursor: crosshair;
  touch-action: pan-y;
}

.lane[data-hovered] { cursor: ew-resize }
.lane[data-hovered="whole"] { cursor: grab }

.on-homes { inset-block: 0; border-bottom: 2px solid var(--flicker); background: rgb(255 122 102 / 0.16) }

.clip {
  position: absolute;
  top: 3px;
  display: flex;
  align-items: center;
  justify-content: center;
  gap: 3px;
  height: 22px;
  min-width: 2px;
  min-height: 0;
  padding: 0;
  overflow: hidden;
  container-type: inline-size;
  border: 0;
  border-radius: 3px;
  background: var(--stop);
  color: #101830;
  font-size: 11px;
  font-weight: 650;
  white-space: nowrap;
  cursor: inherit;
  transition: none;
}

.clip.locked { background: #cfd6e8; cursor: pointer }
.clip[aria-pressed="true"] { outline: 2px solid var(--sun); outline-offset: 0 }
.clip :global(svg) { flex: none; width: 12px; height: 12px }

.length { display: none }

@container (min-width: 64px) {
  .length { display: inline }

  /* This hints that the end can be dragged. */
  .clip:not(.locked)::after {
    content: "";
    position: absolute;
    inset: 6px 4px 6px auto;
    width: 4px;
    border-inline: 1px solid #101830;
    opacity: 0.6;
  }
}

.slowing { top: 3px; height: 22px; background: var(--hatching) }
