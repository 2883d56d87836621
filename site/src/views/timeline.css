.timeline {
  --heading-width: 140px;
  --hatching: repeating-linear-gradient(135deg, rgb(20 24 36 / 0.75) 0 2px, transparent 2px 4px);

  display: grid;
  grid-template-rows: auto minmax(0, 1fr);
  grid-template-columns: minmax(0, 1fr);
  min-height: 0;
  background: var(--chrome);
  user-select: none;
}

.scroller { overflow: hidden auto; padding-right: 12px }
.rows { position: relative; min-height: 100%; padding-bottom: 6px }

.top { position: sticky; top: 0; z-index: 2; padding-bottom: 4px; background: var(--chrome) }

.overlay { position: absolute; inset: 0 0 0 var(--heading-width); overflow: clip; pointer-events: none }
.above { z-index: 3 }
.gridline { position: absolute; inset-block: 0; border-left: 1px solid rgb(255 255 255 / 0.06) }

.playhead { position: absolute; inset-block: 0; width: 2px; margin-left: -1px; background: #fff }

.playhead::before {
  content: "";
  position: sticky;
  top: 0;
  display: block;
  width: 14px;
  height: 10px;
  margin-left: -6px;
  background: #fff;
  clip-path: polygon(0 0, 100% 0, 50% 100%);
}

.ruler { position: relative; height: 26px; border-radius: 5px }
.ruler:has(:focus-visible) { outline: 2px solid var(--sun); outline-offset: -2px }
.sky { position: absolute; inset: 0; width: 100%; height: 100% }

.tick {
  position: absolute;
  translate: -50%;
  color: #fff;
  font-size: 11.5px;
  line-height: 26px;
  font-variant-numeric: tabular-nums;
}

@media (max-width: 860px) {
  .timeline { --heading-width: 96px }
}
