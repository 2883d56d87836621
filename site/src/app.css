.app {
  display: grid;
  grid-template: auto minmax(0, 1fr) / minmax(0, 1fr);
  height: 100dvh;
  background: var(--chrome);
}

.workspace { display: grid; grid-template: minmax(0, 1fr) / minmax(0, 1fr) 350px }
.stage { display: grid; grid-template: minmax(0, 1fr) auto / minmax(0, 1fr) }

.panel {
  display: flex;
  flex-direction: column;
  gap: 10px;
  padding: 14px;
  overflow-y: auto;
  border-left: 1px solid var(--line);
  background: var(--panel);
}

/* On a narrow screen the parts go one below another, and the page scrolls. */
@media (max-width: 860px) {
  .app { display: block; height: auto }
  .workspace { display: block }
  .stage { grid-template-rows: 46vh auto }
  .panel { border-left: 0 }
}
