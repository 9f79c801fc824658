.threads { position: relative; grid-area: threads; pointer-events: none }

svg { position: absolute; width: 100%; height: 100%; overflow: visible }

path {
  fill: none;
  stroke: var(--strand);
  stroke-width: var(--thickness);
  stroke-linecap: round;
  vector-effect: non-scaling-stroke;
}

.knot {
  position: absolute;
  bottom: 100%;
  width: var(--thickness);
  background: var(--strand);
  translate: -50% 0;
}

.knot.set-back { height: calc(0.39 * var(--piano-height)) }

.knot::before {
  content: "";
  position: absolute;
  left: 50%;
  width: calc(2 * var(--thickness) + 3px);
  aspect-ratio: 1;
  border-radius: 50%;
  background: var(--silk);
  box-shadow: 0 0 0 1px var(--night);
  translate: -50% -50%;
}

.next { --strand: color-mix(in srgb, var(--silk) 50%, transparent); --thickness: 1.3px }
.played { --strand: var(--silk); --thickness: 3.5px }
.played svg { filter: drop-shadow(0 0 6px var(--silk)) }
.runner-up { --strand: var(--ivory); --thickness: 1.5px }
.runner-up path { stroke-dasharray: 0.1 5 }
.runner-up .knot::before { background: var(--night); box-shadow: 0 0 0 1.5px var(--ivory) }

.tag {
  --half-width: max(3.2rem, 1.4em + 0.28em * var(--letters));
  position: absolute;
  left: clamp(var(--half-width), var(--across), 100% - var(--half-width));
  display: flex;
  gap: 0.3em;
  align-items: center;
  padding: 0 0.55em;
  border: 1px solid var(--silk);
  border-radius: 1em;
  background: var(--night);
  color: var(--silk);
  font-size: 0.75rem;
  font-weight: 600;
  line-height: 1.5;
  white-space: nowrap;
  translate: -50% 50%;
}

.tag:last-child { background: var(--silk); color: var(--night) }

.legend {
  position: absolute;
  right: 0;
  bottom: 0.75rem;
  width: min(24% - 1.5rem, 14.5rem);
  margin: 0;
  padding: 0;
  color: var(--faint);
  font-size: 0.75rem;
  list-style: none;
}

.legend li { display: flex; gap: 0.5rem; align-items: center; margin: 0 }
.legend li::before { content: ""; width: 1.4rem; border-top: var(--sample) }
.faint { --sample: 1px solid var(--faint) }
.bright { --sample: 3px solid var(--ivory) }
.dotted { --sample: 2px dotted var(--ivory) }

@media (max-width: 60rem) {
  .legend { display: none }
}

@media (prefers-reduced-motion: no-preference) {
  .next path { transition: d 160ms ease-out }
  .next .knot { transition: left 160ms ease-out }
}
