.evenings { display: grid; grid-template-columns: repeat(5, 1fr); gap: 6px }
.evenings button { display: grid; justify-items: center; padding: 6px 0 }
.evenings small { color: var(--dim) }
