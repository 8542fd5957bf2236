.stage {
  display: flex;
  flex: 1;
  flex-direction: column;
  justify-content: space-evenly;
  gap: 0.9rem;
  padding-bottom: 0.3rem; /* A desk rises into this. */
}

/* This carries on from the pause's backdrop. Only the prompt shows, for whoever has to answer. */
.covered > :global(:not(.prompt)) { visibility: hidden }
.covered::before { content: ""; position: fixed; inset: 0; z-index: 1; background: var(--night) }
.covered .prompt { z-index: 1 }

header { display: flex; align-items: center; justify-content: space-between; gap: 1rem }
h2 { font-size: clamp(1.25rem, 3vw, 2.2rem); line-height: 1.15; text-wrap: balance }

.host {
  margin-bottom: 0.2rem;
  color: var(--faint);
  font-size: clamp(0.8rem, 2vw, 1rem);
  font-style: italic;
}

.so-far { margin-top: 0.2rem; color: var(--gold); font-size: clamp(0.9rem, 2vw, 1.15rem) }

.prize { display: grid; flex: none; justify-items: end; color: var(--gold) }
.prize span { font-size: 0.75rem; letter-spacing: 0.1em; text-transform: uppercase }

.prize b {
  width: 2.2em;
  font: 700 clamp(2.2rem, 5.5vw, 4rem) / 1 var(--font-heading);
  text-align: end;
}

.prompt {
  display: flex;
  align-items: center;
  align-self: center;
  gap: 0.9rem;
  min-height: 2.3em;
  padding: 0 1.2em;
  border-radius: 2em;
  font-size: clamp(0.9rem, 2vw, 1.25rem);
  text-align: center;
}

.buzzed {
  color: var(--night);
  background: var(--seat);
  box-shadow: 0 0 3rem var(--seat);
  font-weight: 700;
}

.prompt b {
  flex: none;
  width: 1.7em;
  margin-right: -0.9em;
  border-radius: 50%;
  color: var(--seat);
  background: var(--night);
  line-height: 1.7;
}

@media (prefers-reduced-motion: no-preference) {
  .prize b { animation: drop 0.35s ease-out }
}

@keyframes drop {
  from { opacity: 0; translate: 0 -0.25em }
}

/* A small window, by the query that app.css explains. */
@media (max-width: 700px), (max-height: 600px), (max-width: 900px) and (max-height: 800px) {
  /* The chart goes below the seats, since it's the one thing that can wait for a scroll. */
  .stage { display: contents }
  .stage > :global(.unseen) { order: 1; margin-top: 0.4rem }

  /* The host's note runs over the prize, and so takes fewer lines. */
  header { display: grid; grid-template-columns: minmax(0, 1fr) auto; gap: 0 0.5rem }
  header > div { display: contents }
  .host { grid-column: 1 / -1; font-size: max(0.75rem, 11px); line-height: 1.2 }
  h2 { font-size: clamp(1.05rem, min(3vw, 4.5vh), 2.2rem) }
  .so-far { grid-column: 1; margin: 0; line-height: 1.2 }
  .prize { grid-area: 2 / 2 / 4 }
  .prize span { font-size: 0.6rem; letter-spacing: 0.04em; line-height: 1.2 }
  .prize b { font-size: clamp(1.9rem, min(5.5vw, 8vh), 4rem) }
  .prompt { margin-top: 0.2rem; line-height: 1.15 }
}
