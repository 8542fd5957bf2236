.unseen {
  display: flex;
  align-items: center;
  gap: 0.2rem 1.2rem;
  color: var(--faint);
  font-size: 0.8rem;
}

p { flex: none }
b { color: var(--cream) }

.totals { display: flex; flex: none; gap: 1.2rem; margin: 0 }
.totals div { display: flex; align-items: baseline; gap: 0.3em; font-size: 1.1rem }
dt { margin: 0; color: var(--cream); font: inherit; white-space: nowrap }

/* This has room for two digits, so that nothing moves as it falls. */
dd { min-width: 2ch; margin: 0; color: var(--gold); font: 700 2rem / 1 var(--font-heading) }

ul { display: grid; flex: 1; grid-template-columns: repeat(2, minmax(0, 1fr)); gap: 0.2rem 0.7rem }
li { display: flex; align-items: center; gap: 1px; color: #dbe7f2 }
.red { color: #ffa3a0 }

.rank {
  flex: 1;
  min-width: 0;
  border-radius: 2px;
  background: #ffffff17;
  font-size: 0.9em;
  line-height: 1.7;
  text-align: center;
  white-space: nowrap;
}

.sr-only + .rank { margin-left: 0.2em }
.gone { background: none; opacity: 0.2 }

@media (max-width: 900px) {
  .unseen { column-gap: 0.6rem; font-size: 0.65rem }
  .totals { gap: 0.6rem }
  .totals div { font-size: 0.8rem }
  dd { font-size: 1.4rem }
}

@media (max-width: 900px) and (orientation: portrait) {
  .unseen { flex-wrap: wrap; justify-content: space-between }
  ul { flex-basis: 100% }
}

/* Four totals fit a phone only with each name above its number. */
@media (max-width: 520px) {
  .totals:has(> :nth-child(3)) div { flex-direction: column; align-items: center; gap: 0; font-size: 0.7rem; line-height: 1 }
}
