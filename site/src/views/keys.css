.help { width: min(800px, 94vw); max-width: none }
.parts { display: grid; grid-template-columns: repeat(auto-fit, minmax(270px, 1fr)); gap: 12px 36px }
ul { margin: 12px 0; padding-left: 18px }
li { margin: 6px 0 }
