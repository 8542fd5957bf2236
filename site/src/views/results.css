.results {
  display: grid;
  grid-template-columns: repeat(2, minmax(0, 1fr));
  align-items: end;
  gap: 1.2rem 3rem;
  padding: 1rem 0;
}

.summary { display: flex; flex-direction: column; gap: 0.7rem }
.summary :global(:is(table, tr, th, td)), .summary :global(:has(> table)) { background: none }
h2 { outline: none; color: var(--gold); font-size: clamp(1.7rem, 4vw, 2.8rem); line-height: 1.1 }
.summary p { color: var(--faint); font-size: 0.85rem }

/* A name may be one long word. */
h2, .summary b { overflow-wrap: anywhere; white-space: normal }

.podium {
  display: grid;
  grid-template-columns: repeat(4, minmax(0, 1fr));
  align-items: end;
  gap: 0.5rem;
  font-size: clamp(0.7rem, 1.6vw, 1rem);
}

.podium li {
  --portrait-size: 4.5em;
  display: flex;
  flex-direction: column;
  align-items: center;
  gap: 0.4em;
}

.podium .winner { --portrait-size: 7em }
.winner :global(svg) { box-shadow: 0 0 3.5em var(--seat) }

.name {
  max-width: 100%;
  overflow: hidden;
  color: var(--seat);
  font-size: 1.15em;
  font-weight: 700;
  text-overflow: ellipsis;
  white-space: nowrap;
}

.score {
  width: 100%;
  height: calc(7em - var(--place) * 1.3em);
  padding-inline: 0.1em;
  overflow: hidden;
  border-radius: 0.3em 0.3em 0 0;
  color: var(--night);
  background: linear-gradient(var(--seat) 1.5em, color-mix(in srgb, var(--seat) 45%, transparent) 6em);
  font: 700 2.2em / 1.7 var(--font-heading);
  text-align: center;
}

.picker {
  display: flex;
  align-items: baseline;
  gap: 1rem;
  margin-bottom: 1rem;
  color: var(--faint);
}

/* Twelve tabs fit one row on a laptop, and wrap on anything narrower. */
.picker :global([role="tablist"]) { flex: 1; flex-wrap: wrap; gap: 0 1rem; min-width: 0; margin: 0 }
.picker :global([role="tab"]) { font-size: 0.9rem }

.panel { display: flex; flex-direction: column; min-height: 31rem }

@media (prefers-reduced-motion: no-preference) {
  .score { animation: rise 0.9s ease-out }
  .winner :global(svg) { animation: hop 0.3s 0.9s 8 alternate ease-out }
}

@keyframes rise {
  from { height: 0 }
}

@keyframes hop {
  to { translate: 0 -1em }
}

@media (max-width: 700px) {
  .results { grid-template-columns: minmax(0, 1fr) }
}

@media (max-width: 400px), (700px < width <= 800px) {
  .summary :global(:is(th, td)) { padding-inline: 0 }
}

@media (forced-colors: active) {
  .score { outline: 1px solid }
}
