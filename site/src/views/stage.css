.stage {
  display: flex;
  flex: 1;
  flex-direction: column;
  justify-content: space-evenly;
  gap: 0.9rem;
}

/* This carries on from the pause's backdrop. Only the prompt shows, for whoever has to answer. */
.covered > :global(:not(.prompt)) { visibility: hidden }
.covered::before { content: ""; position: fixed; inset: 0; z-index: 1; background: var(--night) }
.covered .prompt { z-index: 1 }

header { display: flex; align-items: center; justify-content: space-between; gap: 1rem }
h2 { font-size: clamp(1.25rem, 3vw, 2.2rem); line-height: 1.15; text-wrap: balance }

.host {
  margin-bottom: 0.2rem;
  color: var(--faint);
  font-size: clamp(0.8rem, 2vw, 1rem);
  font-style: italic;
}

.so-far { margin-top: 0.2rem; color: var(--gold); font-size: clamp(0.9rem, 2vw, 1.15rem) }

.prize { display: grid; flex: none; justify-items: end; color: var(--gold) }
.prize span { font-size: 0.75rem; letter-spacing: 0.1em; text-transform: uppercase }

.prize b {
  width: 2.2em;
  font: 700 clamp(2.2rem, 5.5vw, 4rem) / 1 var(--font-heading);
  text-align: end;
}

.prompt {
  display: flex;
  align-items: center;
  align-self: center;
  gap: 0.9rem;
  min-height: 2.3em;
  padding: 0 1.2em;
  border-radius: 2em;
  font-size: clamp(0.9rem, 2vw, 1.25rem);
  text-align: center;
}

.buzzed {
  color: var(--night);
  background: var(--seat);
  box-shadow: 0 0 3rem var(--seat);
  font-weight: 700;
}

.prompt b {
  flex: none;
  width: 1.7em;
  margin-right: -0.9em;
  border-radius: 50%;
  color: var(--seat);
  background: var(--night);
  line-height: 1.7;
}

@media (prefers-reduced-motion: no-preference) {
  .prize b { animation: drop 0.35s ease-out }
}

@keyframes drop {
  from { opacity: 0; translate: 0 -0.25em }
}

@media (max-width: 700px), (max-height: 450px) {
  .stage { gap: 0.45rem }
  .prize span { font-size: 0.6rem }
}
