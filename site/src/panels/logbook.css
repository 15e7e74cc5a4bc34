.logbook { order: 2; grid-column: 1 / -1 }
.rhythm { width: 200px }
.right { color: var(--right) }
.wrong { color: var(--wrong) }
