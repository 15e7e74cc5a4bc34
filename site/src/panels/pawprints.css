.prints { display: grid; grid-auto-flow: column; grid-auto-columns: minmax(0, 1fr); gap: 4px; margin: 0; padding: 0 }

.prints li {
  display: grid;
  place-items: center;
  max-width: 32px;
  aspect-ratio: 1;
  margin: 0;
  border: 1.5px solid var(--line);
  border-radius: 50%;
}

.prints li > :global(svg) { max-width: 100%; height: auto }
.prints .current { border-color: var(--lamp); box-shadow: 0 0 10px #f2b65a88 }
.prints .right { border-color: transparent; background: var(--right); color: var(--night) }
.prints .wrong { border-color: var(--wrong); color: var(--wrong) }
