.members { display: grid; gap: 8px }
.member { display: flex; align-items: center; gap: 12px; padding: 7px 14px 7px 8px; text-align: start }
.member > :global(svg:last-child) { color: var(--lamp) }
.current { border-color: var(--lamp) }
.about { display: grid; flex: 1; min-width: 0 }
.name { display: flex; flex-wrap: wrap; align-items: baseline; gap: 0 8px }
.name strong { font: 700 1.15rem var(--font-heading) }
.badge { align-self: center; margin-inline-start: auto; padding-block: 0; font-size: .72rem }
.about :global(.shoe-icon) { margin: -10px 0 -2px }
.about small { color: var(--dim); font-size: .8rem }

.sharing { display: grid }
.sharing p { margin-top: 8px }
#by-hand { scroll-margin-bottom: 12px }

/* One click or tap selects all of it. */
.address { padding: 8px 10px; border-radius: 10px; background: var(--raised); word-break: break-all; user-select: all }

@media (max-width: 359px) { .member { gap: 8px; padding-inline: 6px; --portrait-size: 44px } }
