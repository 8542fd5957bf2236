.lobby {
  display: flex;
  flex: 1;
  flex-direction: column;
  justify-content: space-evenly;
  gap: 1.2rem;
}

header { display: flex; align-items: center; justify-content: space-between; gap: 0.5rem 1rem }
h1 { font-size: clamp(1.9rem, 5vw, 3.2rem); line-height: 1.05 }
h1 em { display: block; color: var(--gold); font-size: 1.6em; text-shadow: 0 0 2.5rem #f6c75966 }

header p {
  text-wrap: balance;
  margin-top: 0.6rem;
  color: var(--faint);
  font-size: clamp(1rem, 2vw, 1.25rem);
}

.fan {
  display: grid;
  flex: none;
  justify-content: center;
  width: min(28rem, 44%);
  grid-template-columns: 27%;
  padding-bottom: 2rem;
}

.fan > div {
  grid-area: 1 / 1;
  rotate: calc((var(--place) - 2.5) * 11deg);
  transform-origin: 50% 205%;
  border-radius: 9% / 6.5%;
  box-shadow: -0.2rem 0.2rem 0.8rem #0008;
}

.how {
  display: grid;
  grid-auto-columns: 1fr;
  grid-auto-flow: column;
  gap: 0.8rem 2rem;
  color: var(--faint);
  line-height: 1.4;
  text-wrap: pretty;
}

h2 { margin-bottom: 0.2rem; color: var(--cream); font-size: 1.15rem }

footer {
  display: flex;
  flex-wrap: wrap;
  align-items: center;
  justify-content: space-between;
  gap: 0.9rem 1.2rem;
}

.option { display: flex; align-items: center; gap: 0.6rem }
label { font-size: 1rem }

.segmented { background: var(--night); box-shadow: 0 0 0 1px var(--edge) }
.segmented button { min-width: 2.5rem; color: var(--faint); background: none }
.segmented [aria-pressed="true"] { color: var(--cream); background: var(--edge) }

@media (prefers-reduced-motion: no-preference) {
  .fan > div { animation: spread 0.7s ease-out }
}

@keyframes spread {
  from { rotate: -28deg }
}

@media (max-width: 700px) {
  header { flex-direction: column-reverse; padding-top: 1rem; text-align: center }
  .fan { width: 15rem; padding-bottom: 1.2rem }
  .how { grid-auto-flow: row; font-size: 0.9rem }

  /* The button stays in reach, though the page is longer than the screen. */
  footer { display: contents }
  .option { justify-content: space-between }
  .primary { position: sticky; bottom: 0.8rem; box-shadow: 0 0 1.5rem 0.5rem var(--night) }
}
