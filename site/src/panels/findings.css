.verdict { display: grid; gap: 4px }
h3 { color: var(--lamp); font-size: 1.45rem }

.slips p:first-child { font-weight: 600 }
.slips .note { margin-top: -6px; font-size: .875rem }
.slips ul { display: flex; justify-content: space-between; margin: 0; padding: 0; list-style: none }
.slips li { display: grid; justify-items: center; margin: 0; font-size: .875rem }
.slips button { border: 1.5px solid var(--lamp); color: var(--lamp); font-weight: 600 }
.slips strong { color: var(--lamp); font-size: 1.3rem; line-height: 1.2 }

.slips, .clues { display: grid; gap: 8px; padding: 12px 14px; border-radius: 12px; background: var(--raised) }
.split-bar { display: flex; height: 16px; overflow: hidden; border-radius: 8px }
.split-bar span { background: currentColor }
.clues ul { display: flex; justify-content: space-between; margin: 0; padding: 0; list-style: none }
.clues li { margin: 0 }
.walk { color: var(--right) }
.shoes { color: var(--wrong) }
.neither { color: var(--dim) }

.scores { display: grid; grid-template-columns: 1fr; gap: 3px; margin: 0; font-size: .92rem }
.scores > div { display: flex; justify-content: space-between; gap: 8px }
dt { color: var(--cream); font: inherit }
.conditions dt { color: var(--dim) }

dd {
  display: grid;
  flex: none;
  grid-template-columns: 76px 60px;
  align-items: center;
  margin: 0;
  font-variant-numeric: tabular-nums;
  text-align: end;
}

.bar { display: flex; height: 7px; overflow: hidden; border-radius: 4px; background: var(--line) }
.bar span { background: var(--lamp) }
.conditions .bar span { background: #8f8ac4 }
