header {
  display: grid;
  grid-template-columns: 1fr auto 1fr;
  align-items: center;
  gap: 0.5rem;
  color: var(--faint);
}

h1 { font-size: 1.05rem; white-space: nowrap }
em { color: var(--gold) }
.progress { font-size: 0.8rem; letter-spacing: 0.08em; text-transform: uppercase }
.tools { display: flex; justify-content: end }

.paused { width: min(24rem, 92vw) }

/* The table is covered, so that nobody can study the cards during a pause. */
.paused::backdrop { background: var(--night) }
