.asking { display: flex; flex-wrap: wrap; align-items: center; justify-content: space-between }
.answers { display: grid; grid-template-columns: 1fr 1fr; gap: 10px; --portrait-size: 76px }

.answer {
  position: relative;
  display: grid;
  justify-items: center;
  gap: 8px;
  padding: 16px 8px;
  font: 700 1.15rem var(--font-heading);
}

.answer > :global(kbd) { position: absolute; top: 8px; right: 8px }

.bark {
  display: flex;
  grid-column: 1 / -1;
  align-items: center;
  justify-content: center;
  border-color: #8a4a4c;
  background: #472a38;
}

.bark:hover { background: #5c3342 }

@media (max-width: 920px) {
  .answers { gap: 8px; --portrait-size: 44px }
  .answer:not(.bark) { justify-content: start }
  .answer { display: flex; align-items: center; min-height: 56px; padding: 6px 10px }
}

/* The stairs, the drawing and all five answers have to fit a short phone together. */
@media (max-width: 520px) and (max-height: 720px) {
  .answers { gap: 6px; --portrait-size: 36px }
  .answer { min-height: 48px; padding-block: 3px }
}

@media (max-width: 359px) { .answer { gap: 6px; padding-inline: 6px; font-size: 1rem } }
