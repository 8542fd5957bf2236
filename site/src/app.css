.page {
  display: flex;
  flex-direction: column;
  gap: 0.75rem;
  max-width: 76rem;
  min-height: 100dvh;
  margin: 0 auto;
  padding: 0.6rem clamp(0.6rem, 2.5vw, 2rem) 1rem;
}

/* A small window is a phone's, a short one, or a small tablet's. There the table is packed tight, so
   that nobody has to scroll to play. Browsers can't give a query a name, so the sheets of the stage,
   the answers and the seats repeat this one, and window_sizes.tests fails if they don't agree. */
@media (max-width: 700px), (max-height: 600px), (max-width: 900px) and (max-height: 800px) {
  .page:has(> :global(.stage)) { justify-content: space-between; gap: 0.45rem; padding-block: 0.1rem 0.5rem }
}
