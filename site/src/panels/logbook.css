.logbook { order: 2; grid-column: 1 / -1; grid-template-columns: minmax(0, 1fr) }
.rhythm { width: 200px }
.right { color: var(--right) }
.wrong { color: var(--wrong) }
