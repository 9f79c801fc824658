.why {
  display: grid;
  grid-template-columns: repeat(4, 1fr);
  gap: 0.75rem 1.75rem;
  grid-area: reasons;
  margin: 1.5rem 0 0;
  padding-top: 0.9rem;
  border-top: 1px solid var(--edge);
}

.why > div { display: block }
dt { display: flex; gap: 0.4rem; align-items: center; color: var(--silk); font-weight: 600 }

/* No sentence changes this height, so the keys don't move under the player's fingers. */
dd { height: 2lh; margin: 0.2rem 0 0; font-size: 0.875rem; line-height: 1.4 }

@media (width < 76rem) {
  dd { height: 3lh }
}

@media (width < 48rem) {
  .why { grid-template-columns: 1fr 1fr; column-gap: 1rem }
  dd { font-size: 0.8125rem }
}

@media (width < 24rem) {
  dd { height: 4lh }
}

@media (width < 20rem) {
  dd { height: 5lh }
}
