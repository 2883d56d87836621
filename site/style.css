@import "stet/look";

@palette { color: #f5b942; gray: cool }

:root {
  --font-size: 14px;
  --radius: 8px;

  /* Each of these means the same thing on the plan, on the timeline and in the figures. */
  --flicker: #ff7a66;
  --spared: #4fd1b0;
  --stop: #7fb0ff;
  --sun: #f5b942;

  --chrome: #141824;
  --panel: #1a2030;
  --line: #2c3449;
}

body { background: var(--chrome) }

/* The panel's tables, which have no frame of their own. Each sets its columns' widths. */
.panel .panel-table { --row-background: var(--panel); margin: 0; padding: 0; border: 0; background: none }
.panel .panel-table table { width: 100%; min-width: 0; table-layout: fixed; font-size: 13px }
.panel .panel-table :is(th, td) { height: var(--cell-height, 32px); min-width: 0; padding: 0 2px; background: var(--panel); vertical-align: middle }
.panel .panel-table input { width: 56px; min-width: 0; height: 26px; min-height: 0; padding: 0 8px; text-align: right }
.panel .panel-table input:invalid { border-color: var(--flicker) }

/* This covers its parent, and its thumb has no width, so the value is just what's under the pointer. */
.unseen-slider {
  position: absolute;
  inset: 0;
  width: 100%;
  height: 100%;
  margin: 0;
  padding: 0;
  appearance: none;
  opacity: 0;
  cursor: col-resize;
}

.unseen-slider::-webkit-slider-thumb { width: 1px; height: 26px; border: 0; appearance: none }
.unseen-slider::-moz-range-thumb { width: 1px; height: 26px; border: 0 }
