.roll {
  grid-area: roll;
  width: 100%;
  height: 100%;
  contain: size;
  mask-image: linear-gradient(transparent 3%, black 40%);
}

.roll svg { overflow: visible }

.bar { stroke: var(--brass); stroke-opacity: 0.22 }
text { fill: var(--brass); font: 1.1rem var(--font-heading) }
.bass { fill: var(--faint) }
.link { stroke: var(--silk); stroke-opacity: 0.7; stroke-width: 2 }
.bead { fill: var(--silk); stroke: var(--silk); stroke-width: 2 }
.bead.passing { fill: var(--night) }
.ripple { fill: var(--silk); opacity: 0; transform-box: fill-box; transform-origin: center }

@media (prefers-reduced-motion: no-preference) {
  .scroll { transition: translate 140ms ease-out }
  .ripple { animation: ripple 700ms ease-out }
}

@keyframes ripple {
  from { opacity: 0.6 }
  to { scale: 6 }
}

@media (width < 40rem) {
  .bead { r: 3px }
  .bass { r: 2px }
}
