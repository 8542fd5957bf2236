header {
  z-index: 2; /* Pause stays in reach while the table is covered. */
  display: grid;
  grid-template-columns: 1fr auto 1fr;
  align-items: center;
  gap: 0.5rem;
  color: var(--faint);
}

h1 { font-size: 1.05rem; white-space: nowrap }
em { color: var(--gold) }
.progress { font-size: 0.8rem; letter-spacing: 0.08em; text-transform: uppercase }
.tools { display: flex; justify-content: end }

.paused { width: min(27rem, 92vw) }

/* Quit has the first column and "End the game" the second, so no two taps on one spot hit both. */
.paused footer { display: grid; grid-template-columns: repeat(2, minmax(0, 1fr)) }
.paused button { padding-inline: 0 }

.people li {
  display: flex;
  flex-wrap: wrap;
  justify-content: space-between;
  gap: 0 0.5rem;
  padding: 0.4rem 0;
  border-bottom: 1px solid var(--edge);
}

.people b { overflow-wrap: anywhere }
.people span { color: var(--faint); font-size: 0.85rem }

/* The table is covered, so that nobody can study the cards during a pause. */
.paused::backdrop { background: var(--night) }
