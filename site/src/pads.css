.pads {
  display: grid;
  grid-template-columns: repeat(8, minmax(0, 1fr));
  grid-area: pads;
  touch-action: none;
  user-select: none;
  -webkit-user-select: none;
}

.pad {
  display: flex;
  flex-direction: column;
  align-items: center;
  justify-content: space-between;
  height: clamp(4rem, 12vh, 7.5rem);
  min-width: 0;
  margin: 0 5%;
  padding: 0.4rem 0 0.7rem;
  border-radius: 0.35rem 0.35rem 0.8rem 0.8rem;
  background: linear-gradient(color-mix(in srgb, var(--silk) 78%, var(--night)), var(--silk) 45%);
  box-shadow: 0 6px 0 color-mix(in srgb, var(--silk) 45%, var(--night));
  color: var(--night);
  cursor: pointer;
  transition: translate 90ms, box-shadow 90ms;
}

.pad.down {
  background: color-mix(in srgb, var(--silk) 55%, white);
  box-shadow: 0 1px 0 var(--silk), 0 0 2rem var(--silk);
  translate: 0 5px;
  transition: none;
}

small { color: inherit; font-size: 0.75rem; font-weight: 600 }
b { font-size: 1.6rem; line-height: 1 }
