.trace { display: block; width: 100%; height: 100px }
.signature { display: block; width: 100%; height: 26px; border-bottom: 1px solid var(--line) }
.wave { fill: #8f8ac4 }
.future { fill: var(--panel) }
.scuff { color: #c98bb9 }
.heel { color: var(--lamp) }
.toe { color: #7cc9d8 }
rect { fill: currentColor }

.legend { display: flex; gap: 12px }
.legend span { display: flex; align-items: baseline; gap: 5px }
.legend i { width: 4px; background: currentColor }
i.scuff { width: 14px; height: 4px }
i.heel { height: 13px }
i.toe { height: 8px }

@media (max-width: 920px) { .trace { height: 84px } }
