.strip {
  display: grid;
  align-content: center;
  gap: 4px;
  padding: 10px 16px;
  border-radius: 16px;
  background: var(--panel);
  color: var(--dim);
  font-size: .875rem;
}

header { display: flex; flex-wrap: wrap; align-items: center; gap: 0 20px; min-height: 26px }
header label { color: var(--dim); font-size: inherit; font-weight: 400 }
.caption { flex: 1 1 auto; color: var(--cream); font: italic 1.05rem var(--font-heading) }
.lanes { display: grid; grid-template-columns: auto minmax(0, 1fr); gap: 14px }
.lane-names { display: grid; grid-template-rows: 56fr 44fr; align-items: center }

.guide {
  display: grid;
  grid-template-columns: repeat(4, 1fr);
  align-content: center;
  gap: 16px;
  min-height: 100px;
  margin: 0;
}

.guide div { padding-inline-start: 12px; border-inline-start: 2px solid var(--line) }
dt { color: var(--lamp); font-weight: 600 }
dd { margin: 2px 0 0 }

@media (max-width: 920px) {
  .strip { padding: 6px 12px 8px; font-size: .8rem }

  /* On a small screen the answers come first, unless the sound is being played by eye. */
  .can-wait { order: 1 }

  /* Then nothing comes between the drawing and the question. */
  .by-eye .alert { order: -1 }

  .guide { grid-template-columns: 1fr 1fr; gap: 4px 8px; min-height: 84px; font-size: .72rem; line-height: 1.25 }
  .guide div { padding-inline-start: 8px }
  dt { font-size: inherit }
}
