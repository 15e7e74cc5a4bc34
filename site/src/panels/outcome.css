.outcome { display: grid; gap: 6px }
h3 { font-size: 1.35rem }
.right { color: var(--right) }
.wrong { color: var(--wrong) }
.walks { display: grid; gap: 8px }
.walk { display: flex; align-items: center; gap: 12px; padding: 8px 14px 8px 8px; text-align: start }
.walk > :global(svg:last-child) { color: var(--lamp) }
.about { display: grid; flex: 1; gap: 4px; min-width: 0 }
small { color: var(--dim) }
