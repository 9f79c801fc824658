/* It lies over the threads, whose row has a fixed height. So it's near the keys, and can't move them. */
.trouble {
  z-index: 1;
  grid-area: threads;
  place-self: start;
  margin: 0.4rem 0 0;
  padding: 0.1rem 0.5rem;
  border-radius: 0.35rem;
  background: var(--brass);
  color: var(--night);
  font-size: 0.75rem;
  line-height: 1.5;
}

@media (width > 60rem) {
  .trouble { margin-top: 1rem; font-size: 0.875rem }
}
