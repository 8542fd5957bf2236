.answers { display: flex; flex-wrap: wrap; gap: 1.1rem 0.7rem; margin-top: 0.8rem }

.answer {
  position: relative;
  display: flex;
  flex: 1 1 6.5rem;
  flex-direction: column;
  justify-content: center;
  gap: 0.1rem;
  height: auto;
  min-height: 5.6rem;
  padding: 1rem 0.3rem 0.4rem;
  border: 2px solid color-mix(in srgb, var(--tone) 65%, transparent);
  border-radius: 0.9rem;
  color: var(--faint);
  background: color-mix(in srgb, var(--tone) 10%, var(--panel));
  font-size: 0.95rem;
  opacity: 1;
  transition: opacity 0.3s, box-shadow 0.3s, background-color 0.15s;
  touch-action: manipulation;
}

.answer:enabled:hover { background: color-mix(in srgb, var(--tone) 20%, var(--panel)) }
.taken { border-style: dashed; background: var(--night) }

.taken:enabled { border-color: var(--tone) }

.right {
  border: 2px solid var(--tone);
  box-shadow: 0 0 0 2px var(--tone), 0 0 2.5rem -0.3rem var(--tone);
}

.wrong, .barred { opacity: 0.4 }
.chance { color: var(--cream) }

.answer-name {
  display: inline-flex;
  align-items: center;
  gap: 0.35em;
  font-weight: 700;
  white-space: nowrap;
}

.answer .answer-name { font-size: clamp(1rem, 2.1vw, 1.5rem) }

.tags {
  position: absolute;
  top: 0;
  left: 50%;
  display: flex;
  align-items: center;
  gap: 0.2rem;
  width: max-content;
  max-width: 95%;
  translate: -50% -50%;
}

kbd, .holder { color: var(--night); font-weight: 700 }

kbd {
  flex: none;
  width: 1.7rem;
  height: auto;
  border: 0;
  background: var(--tone);
  font-size: 1rem;
  line-height: 1.6;
}

.holder {
  --portrait-size: 1.9em;
  display: flex;
  align-items: center;
  gap: 0.35rem;
  min-width: 0;
  padding: 2px 0.7rem 2px 2px;
  border-radius: 2rem;
  background: var(--cream);
}

.holder span, .doubter span { overflow: hidden; text-overflow: ellipsis; white-space: nowrap }

.doubters {
  --portrait-size: 1.4em;
  display: flex;
  flex-wrap: wrap;
  align-items: center;
  justify-content: center;
  gap: 0.1em 0.4em;
  max-width: 100%;
  color: var(--loss);
  font-size: 0.85em;
  line-height: 1.3;
}

.doubter { display: flex; align-items: center; gap: 0.2em; max-width: 7em; color: var(--cream) }

@media (prefers-reduced-motion: no-preference) {
  .holder { animation: stamp 0.25s ease-out }
}

@keyframes stamp {
  from { opacity: 0; scale: 2 }
}

/* A tablet, a phone or a short window has room for just the doubters' portraits, so their names
   are left to screen readers. */
@media (max-width: 900px), (max-height: 600px) {
  .doubters { font-size: 0.8em }
  .doubter span { position: absolute; width: 1px; height: 1px; clip-path: inset(50%) }
}

/* An upright tablet has room to make those portraits larger. */
@media (700px < width <= 900px) and (height > 800px) {
  .doubters { --portrait-size: 1.5em; column-gap: 0.2em }
}

/* On an upright phone, four answers go two by two, and not three and one. */
@media (max-width: 660px) {
  .answers:has(> :nth-child(4):last-child) .answer { flex-basis: 40% }
}

/* A small window, by the query that app.css explains. An answer has room for its doubters from
   the start, so that nothing moves under a finger. */
@media (max-width: 700px), (max-height: 600px), (max-width: 900px) and (max-height: 800px) {
  .answers { gap: 0.85rem 0.4rem; margin-block: 0.4rem }

  .answer {
    flex-basis: 6.25rem;
    flex-flow: wrap;
    align-content: center;
    gap: 0 0.5em;
    min-width: 0;
    min-height: 5.2em;
    padding: 0.75rem 0.1rem 0.1rem;
    font-size: max(0.8rem, 11px);
    line-height: 1.15;
  }

  .answer .answer-name { font-size: 1.25em }
  .answer .answer-name, .doubters { flex-basis: 100%; justify-content: center }
  .doubters { column-gap: 0.1em }
  .holder { --portrait-size: 1.15rem }
  kbd { line-height: 1.4 }
}
