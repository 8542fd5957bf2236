.page {
  display: flex;
  flex-direction: column;
  gap: 0.75rem;
  max-width: 76rem;
  min-height: 100dvh;
  margin: 0 auto;
  padding: 0.6rem clamp(0.6rem, 2.5vw, 2rem) 1rem;
}
