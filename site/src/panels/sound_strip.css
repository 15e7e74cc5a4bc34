.strip {
  display: grid;
  align-content: center;
  gap: 4px;
  min-height: 150px;
  padding: 10px 16px;
  border-radius: 16px;
  background: var(--panel);
  color: var(--dim);
  font-size: .875rem;
}

header { display: flex; flex-wrap: wrap; justify-content: space-between; gap: 0 16px }
.caption { color: var(--cream) }
.lanes { display: grid; grid-template-columns: auto minmax(0, 1fr); gap: 14px }
.lane-names { display: grid; grid-template-rows: 56fr 44fr; align-items: center }
.hush { font: italic 1.15rem var(--font-heading); text-align: center }
