.lessons { display: grid; gap: 8px }
.lesson { display: flex; align-items: center; gap: 12px; padding: 10px 14px; text-align: start }
.lesson > :global(svg) { color: var(--lamp) }
.about { display: grid; flex: 1; gap: 2px; min-width: 0 }
.about strong { font: 700 1.15rem var(--font-heading) }
.marks { display: flex; align-items: center; justify-content: space-between; font-size: .9rem }
small { color: var(--dim); font-size: .85rem }

.heading { position: relative }
.heading button { position: absolute; top: -5px; right: 0; padding-inline: 6px; color: var(--dim) }

.pair { display: grid; grid-template-columns: repeat(2, minmax(0, 1fr)); gap: 4px 10px; --portrait-size: 24px }
.pair .ghost { gap: 6px; padding-inline: 0 }
.choice { position: relative; min-height: 112px; font: 700 1.3rem var(--font-heading); text-align: center }
.choice > :global(kbd) { position: absolute; top: 8px; right: 8px }
.current { border-color: var(--lamp); box-shadow: 0 0 14px #f2b65a66 }

.rounds { display: grid; grid-template-columns: repeat(5, minmax(0, 1fr)); gap: 4px; margin: 0; padding: 0 }

.rounds li {
  display: grid;
  justify-items: center;
  margin: 0;
  padding: 6px 0;
  border-radius: 10px;
  background: var(--raised);
  font-size: .85rem;
}

.right { color: var(--right) }
.wrong { color: var(--wrong) }

@media (max-width: 920px) { .choice { min-height: 60px } }
@media (max-width: 359px) { .rounds li { font-size: .76rem } }
