.timeline-row { display: grid; grid-template-columns: var(--heading-width) minmax(0, 1fr) }

.heading {
  display: flex;
  align-items: center;
  justify-content: space-between;
  gap: 4px;
  min-width: 0;
  padding: 0 8px 0 12px;
  font-size: 12.5px;
  white-space: nowrap;
}

.stretch { position: absolute; pointer-events: none }
