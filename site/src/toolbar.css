.tools { display: flex; flex-wrap: wrap; gap: 0.25rem }

/* It's as wide with either label, so the header wraps the same way and the keys stay put. */
.replay { width: 8.5em; white-space: nowrap }

/* Without their icons, the three fit on one row, which leaves room for the keys. */
@media (width < 23rem) {
  .tools :global(svg) { display: none }
  .replay { width: 7em }
}

.invitation {
  display: grid;
  gap: 0.7rem;
  place-content: center;
  justify-items: center;
  grid-area: roll;
  contain: size;
  text-align: center;
}

h2 { margin: 0; font: italic 400 clamp(1.2rem, min(2.6vw, 4vh), 2.6rem) / 1.1 var(--font-heading) }
p { margin: 0; color: var(--faint) }

kbd {
  display: inline-block;
  width: 1.6em;
  margin: 0 0.1em;
  padding: 0;
  border: 0;
  border-radius: 0.3em;
  background: var(--silk);
  color: var(--night);
  font: 700 0.9em/1.6 var(--font-sans);
}

.with-touch { display: none }

@media (hover: none) and (pointer: coarse) {
  .with-keys { display: none }
  .with-touch { display: block }
}

/* Here the octave buttons take a row from the invitation, so Show me goes beside its words. */
@media (max-width: 60rem) {
  .invitation {
    grid-template-columns: auto auto;
    gap: 0.3rem 0.6rem;
    align-items: center;
    padding-bottom: 0.4rem;
    font-size: 0.875rem;
    line-height: 1.3;
  }

  h2 { grid-column: 1 / -1 }
}
