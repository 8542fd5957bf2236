.replay {
  display: grid;
  flex: 1;
  grid-template: auto 1fr / minmax(0, 1fr) 22rem;
  gap: 0.7rem 1.2rem;
}

header {
  display: flex;
  flex-wrap: wrap;
  grid-column: 1 / -1;
  align-items: center;
  justify-content: space-between;
  gap: 0.5rem 1rem;
}

h2 { font-size: clamp(1.2rem, 3vw, 1.7rem); line-height: 1.2 }
.outcome { color: var(--gold); font-size: clamp(1rem, 2vw, 1.2rem) }

.notes {
  display: flex;
  flex-direction: column;
  gap: 0.9rem;
  padding: 0.9rem 1rem;
  border: 1px solid #ffffff14;
  border-radius: 0.9rem;
  background: var(--panel);
}

h3 { font-size: 1.05rem }
.counts p { min-height: 2lh; color: var(--faint); font-size: 0.85rem }

.counts li {
  position: relative;
  display: flex;
  flex-wrap: wrap;
  align-items: center;
  justify-content: end;
  gap: 0 0.4rem;
  padding: 0.45rem 0 0.1rem;
  border-bottom: 0.3rem solid #ffffff14;
}

.ways {
  flex: 1;
  color: var(--faint);
  font-size: 0.75rem;
  text-align: end;
  font-variant-numeric: tabular-nums;
}

.chance { min-width: 2.7em; text-align: end; white-space: nowrap }

.bar {
  position: absolute;
  top: 100%;
  left: 0;
  height: 0.3rem;
  background: var(--tone);
  transition: width 0.12s;
}

.verdicts {
  --portrait-size: 2rem;
  display: grid;
  gap: 0.5rem;
  color: var(--faint);
  font-size: 0.85rem;
  line-height: 1.3;
}

.verdicts li { display: flex; align-items: center; gap: 0.6rem }
.verdicts b { color: var(--cream) }

@media (max-width: 800px) {
  .replay { grid-template: auto 1fr auto / minmax(0, 1fr) }
}

/* High-contrast colors would otherwise fill a bar's track, and blank the bar. */
@media (forced-colors: active) {
  .counts li { border-color: Canvas }
  .bar { background: CanvasText }
}
