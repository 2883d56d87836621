.app {
  /* The look's own surfaces, tinted to match the night sky. */
  --background: var(--chrome);
  --card: var(--chrome);
  --popover: #1f2638;
  --muted: #232b3f;
  --secondary: #283149;
  --accent: #2e3854;

  display: grid;
  grid-template: auto minmax(0, 1fr) / minmax(0, 1fr);
  height: 100dvh;
  background: var(--chrome);
}

.workspace { display: grid; grid-template: minmax(0, 1fr) / minmax(0, 1fr) 350px }
.stage { display: grid; grid-template: minmax(0, 1fr) auto fit-content(48%) / minmax(0, 1fr) }
.stage.divided { grid-template-rows: min(var(--plan-height), 100% - 140px) auto minmax(0, 1fr) }

.divider { height: 5px; background: var(--line); cursor: row-resize }
.divider:is(:hover, :focus-visible, .dragging) { outline: none; background: var(--sun) }

.panel {
  /* The headline and the details stick to the panel's very edges, so summary.css and inspector.css
     reach across this padding. They also leave this much room at each side for a focus ring. */
  --panel-padding: 14px;
  --ring-room: 4px;

  /* The summary's rows are this far apart too, since at times they're the panel's own rows. */
  --panel-gap: 10px;

  display: flex;
  flex-direction: column;
  container-type: inline-size;
  gap: var(--panel-gap);
  padding: var(--panel-padding);
  overflow-y: auto;
  border-left: 1px solid var(--line);
  background: var(--panel);
}

.periods, .period { flex: none; margin: 0 }
.period { padding: 0 }

/* On a narrow screen the parts go one below another, and the page scrolls. A media query can't use a
   variable, so inspector.css, summary.css, timeline.css and transport.css repeat this width. */
@media (max-width: 860px) {
  .app { display: block; height: auto }
  .workspace { display: block }
  .stage, .stage.divided { grid-template-rows: 44vh auto }
  .divider { display: none }
  .panel { border-left: 0 }
}
