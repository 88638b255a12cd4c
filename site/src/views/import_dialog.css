:global(dialog.import) { width: min(54rem, 100vw - 2rem); max-width: none }
.stack { grid-template-columns: minmax(0, 1fr) }
p { max-width: none; margin: 0 }
.kinds { display: grid; grid-template-columns: repeat(auto-fit, minmax(14rem, 1fr)); gap: 0.75rem }
.card { --gap: 0.5rem }
.card button { margin-top: auto }
.file-name { overflow-wrap: anywhere }
footer { display: flex; justify-content: end; gap: 0.5rem }
