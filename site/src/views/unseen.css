.unseen {
  display: flex;
  align-items: center;
  gap: 0.2rem 0.8rem;
  color: var(--faint);
  font-size: 0.8rem;
}

p { flex: none }
b { color: var(--cream) }

ul { display: grid; flex: 1; grid-template-columns: repeat(4, minmax(0, 1fr)); gap: 0.2rem 0.7rem }
li { display: flex; align-items: center; gap: 1px; color: #dbe7f2 }
.red { color: #ffa3a0 }

.rank {
  flex: 1;
  min-width: 0;
  border-radius: 2px;
  background: #ffffff17;
  font-size: 0.9em;
  line-height: 1.9;
  text-align: center;
  white-space: nowrap;
}

.sr-only + .rank { margin-left: 0.2em }
.gone { background: none; opacity: 0.2 }

@media (max-width: 900px) {
  .unseen { flex-direction: column; align-items: stretch; font-size: 0.65rem; text-align: center }
  ul { grid-template-columns: repeat(2, minmax(0, 1fr)) }
}
