.chord-bar {
  display: flex;
  flex-wrap: wrap;
  gap: 0.7rem 2rem;
  align-items: end;
  justify-content: space-between;
  grid-area: chords;
  margin-top: 0.7rem;
}

.choices { display: flex; flex-wrap: wrap; gap: 0.35rem }

h2 {
  width: 100%;
  margin: 0;
  contain: inline-size;
  color: var(--faint);
  font: 600 0.7rem/1.4 var(--font-sans);
  letter-spacing: 0.09em;
  text-transform: uppercase;
}

.choice, .chord { border: 1px solid var(--edge); background: var(--panel); cursor: pointer }
.choice:hover, .chord:hover { border-color: var(--faint) }

.choice { padding: 0.3rem 0.75rem; border-radius: 1rem; font-size: 0.8125rem }
.choice[aria-pressed="true"] { border-color: var(--ivory); background: var(--ivory); color: var(--night) }

.own { display: flex }
.edit { padding: 0.3rem 0.5rem; color: var(--brass); font-size: 0.8125rem; text-decoration: underline; cursor: pointer }

/* Edit has its room before there's a song, so it can't move the keys by wrapping the row. */
.edit.unused { visibility: hidden }

/* Its size doesn't depend on its chords or its scrollbar, so neither can move the keys. */
.strip {
  --gap: 5px;
  flex: 1 1 22rem;
  height: 3.1rem;
  min-width: 0;
  max-width: 32rem;
  overflow: auto hidden;
  overscroll-behavior-x: contain;
  isolation: isolate;
  scrollbar-width: thin;
  scrollbar-color: var(--faint) transparent;
}

.track { display: flex; gap: var(--gap); height: 100% }

.chord {
  position: relative;
  display: block;
  flex: 1;
  min-width: 0;
  container-type: inline-size;
  border-radius: 0.5rem;
  color: var(--faint);
  font: 1.35rem var(--font-heading);
  text-align: center;
  outline-offset: -3px;
}

.chord[aria-current="true"] { border-color: var(--brass); background: var(--brass); color: var(--night) }
.chord.coming { border: 1px dashed var(--brass); color: var(--brass) }

.song:has(.chord:nth-child(8)) { max-width: none }
.song .track { width: max-content; min-width: 100% }
.song .chord { min-width: calc(var(--chord-width) - var(--gap)) }
.song .symbol { font-size: min(1em, 160cqi / var(--letters)); white-space: nowrap }

/* The current chord and the next cling to the edges, wherever the rest are scrolled to. After the
   last chord, the next is the first. */
.song .chord:is([aria-current="true"], .following) { position: sticky; z-index: 1; box-shadow: 0 0 0 var(--gap) var(--night) }
.song .chord[aria-current="true"] { inset-inline: 0 var(--chord-width) }
.song .chord.following { inset-inline: var(--chord-width) 0 }
.song .chord:is(:first-child, :last-child) { inset-inline: 0 }
.song .chord:focus-visible { z-index: 2 }

.pips { position: absolute; inset: auto 10% 4px; display: flex; gap: 2% }
.pips i { flex: 1; height: 4px; border-radius: 2px; background: #0003 }
.pips .used { background: var(--night) }

/* On a wide screen, these take the corner that the threads leave free. */
.octave { grid-area: threads; place-self: end start; max-width: 24%; margin-bottom: 0.75rem }

.pace { grid-area: pace; padding-right: 1rem }
.pace p { margin: 0.35rem 0 -0.75rem; color: var(--faint); font-size: 0.75rem }
.accompaniment { grid-area: left-hand; justify-self: end; width: min(100%, 16rem); padding-left: 1.5rem }

@media (width < 76rem) {
  .choice { padding-inline: 0.5rem }
}

@media (max-width: 60rem) {
  .strip { height: 2.6rem; max-width: none }
  .chord { font-size: 1.1rem }
  .pace, .accompaniment { width: 100%; padding: 1.25rem 0 0 }
  .octave { grid-area: octave; place-self: end stretch; max-width: none; margin: 0 }
  .octave h2 { display: none }
  .octave .choice { flex: auto; height: 2.1rem; text-align: center }
}

/* A phone on its side has these below the keys, so the chords come first. */
@media (max-width: 60rem) and (max-height: 30rem) {
  .chord-bar { row-gap: 0.25rem }
  .strip { flex-basis: 100%; order: -1 }
  .octave { align-self: start; margin: 0.95rem 0 0 0.75rem }
}
