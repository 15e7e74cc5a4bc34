.logbook { order: 2; grid-column: 1 / -1 }
.rhythm { width: 200px }
.right { color: var(--right) }
.wrong { color: var(--wrong) }

/* At this width the table makes a card of each row, with a labeled line for each cell. Three lines
   are enough: who it was and their rhythm, what they wore, and what came of it. */
@media (max-width: 48rem) {
  .logbook { gap: 4px }
  .rhythm { width: min(200px, 100vw - 190px) }
  .logbook :global(tbody tr) { display: flex; flex-flow: row wrap; gap: 2px 4px; padding: 3px 0 4px }
  .logbook :global(tbody tr::before), .logbook :global(tbody tr::after) { display: none }

  .logbook :global(tbody tr > *) {
    display: block;
    flex: none;
    align-self: center;
    width: auto;
    margin: 0;
    padding: 0;
    font-size: .78rem;
    line-height: 15px;
  }

  .logbook :global(td[data-label="Who it was"]) { flex: 1; font-size: .92rem; font-weight: 600 }
  .logbook :global(td[data-label="Wearing"]) { flex-basis: 100%; color: var(--dim) }
  .logbook :global(td[data-label="You said"]) { flex: auto }
  button { justify-content: start; width: 48px; padding-inline: 2px }

  /* Only one cell needs its label to be seen. A screen reader still gets the rest. */
  .logbook :global(td::before) { position: absolute; clip-path: inset(50%) }
  .logbook :global(td[data-label="You said"]::before) { all: unset; content: attr(data-label) " "; color: var(--dim) }
}
