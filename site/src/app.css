.app { display: grid; grid-template-rows: auto minmax(0, 1fr); height: 100dvh }
.workspace { display: grid; grid-template-rows: minmax(0, 1fr) auto }
