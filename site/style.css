@import "stet/look";

@palette { color: #f5b942; gray: cool }

:root {
  --font-size: 14px;
  --radius: 8px;

  /* Each of these means the same thing on the plan, on the timeline and in the figures. */
  --flicker: #ff7a66;
  --spared: #4fd1b0;
  --stop: #7fb0ff;
  --sun: #f5b942;

  --chrome: #141824;
  --panel: #1a2030;
  --line: #2c3449;
}

body { background: var(--chrome) }

/* This covers its parent, and its thumb has no width, so the value is just what's under the pointer. */
.unseen-slider {
  position: absolute;
  inset: 0;
  width: 100%;
  height: 100%;
  margin: 0;
  padding: 0;
  appearance: none;
  opacity: 0;
  cursor: col-resize;
}

.unseen-slider::-webkit-slider-thumb { width: 1px; height: 26px; border: 0; appearance: none }
.unseen-slider::-moz-range-thumb { width: 1px; height: 26px; border: 0 }
