.wardrobe { display: grid; gap: 6px; font-size: .875rem }
.options { display: flex; align-items: center; gap: 4px }
.options > span { flex: 0 0 46px; color: var(--dim) }

.option {
  display: grid;
  flex: 1;
  place-items: center;
  min-width: 0;
  height: 36px;
  border-radius: 8px;
}

.option[aria-pressed="true"] { border-color: var(--lamp); background: #4d4050 }

/* Seven pairs of shoes need the whole width of a small phone. */
@media (max-width: 359px) {
  .options { flex-wrap: wrap; row-gap: 0 }
  .options > span { flex-basis: 100% }
}
