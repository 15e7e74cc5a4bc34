.scene { display: block; width: 100%; border-radius: 16px }

.print { fill: #b9c0ee; opacity: .55 }

.ripple {
  fill: none;
  stroke: #b9c0ee;
  stroke-width: 3;
  opacity: 0;
  transform-box: fill-box;
  transform-origin: center;
  animation: ripple 1.3s ease-out;
}

@keyframes ripple { from { opacity: .9; transform: scale(.06) } }
@media (prefers-reduced-motion: reduce) { .ripple { animation: none } }

/* On a phone the stairs stay in view while the buttons scroll under them. */
@media (max-width: 520px) and (min-height: 600px) {
  .scene { position: sticky; top: 0; z-index: 2; box-shadow: 0 0 0 7px var(--night) }
}
