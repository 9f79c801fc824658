main {
  display: grid;
  grid-template:
    "header  header  header" auto
    "chords  chords  chords" auto
    "roll    roll    roll" minmax(9rem, 1fr)
    "piano   piano   piano" auto
    "threads threads threads" clamp(8rem, 21vh, 15rem)
    "pace    pads    left-hand" auto
    "reasons reasons reasons" auto
    / 24% 52% 24%;
  max-width: 110rem;
  min-height: 100dvh;
  margin: auto;
  padding: 1rem 2rem 1.25rem;
  outline: none;
}

header {
  display: flex;
  flex-wrap: wrap;
  gap: 0.5rem 1rem;
  align-items: center;
  justify-content: space-between;
  grid-area: header;
}

h1 { margin: 0; font-size: 1.9rem; font-weight: 400 }
h1 em { color: var(--brass) }

/* threads.stet has this query too, and the pads' width on each side of it. */
@media (max-width: 60rem) {
  main {
    grid-template:
      "header" auto
      "chords" auto
      "octave" 2.5rem
      "roll" minmax(clamp(6.5rem, 20vh - 2.5rem, 7.5rem), 1fr)
      "piano" auto
      "threads" clamp(7rem, 17vh, 8.5rem)
      "pads" auto
      "reasons" auto
      "pace" auto
      "left-hand" auto
      / 100%;
    padding-inline: 0.6rem;
  }

  h1 { font-size: 1.5rem }
}

/* A phone on its side has only room for the instrument, so everything else goes below that. */
@media (max-width: 60rem) and (max-height: 30rem) {
  main {
    grid-template:
      "header    header" auto
      "piano     piano" auto
      "threads   threads" 7rem
      "pads      pads" auto
      "chords    octave" auto
      "roll      roll" 9rem
      "reasons   reasons" auto
      "pace      pace" auto
      "left-hand left-hand" auto
      / minmax(0, 1fr) auto;
    padding-top: 0.5rem;
  }

  header { margin-bottom: 0.75rem }
}
