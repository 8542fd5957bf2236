figure {
  display: flex;
  flex-direction: column;
  gap: 0.5rem;
  min-width: 0;
  padding: 1.1rem 0 0 2.4rem;
}

.plot { position: relative; flex: 1; min-height: 12rem; margin-bottom: 0.8rem; touch-action: pan-y }
.plot * { pointer-events: none }

.worthwhile {
  height: 50%;
  padding: 0.3rem 0.5rem;
  border-bottom: 1px dashed var(--gold);
  color: var(--gold);
  background: #f6c7590d;
  font-size: 0.8rem;
}

.level { position: absolute; inset-inline: 0; border-top: 1px solid #ffffff1a }

.level span {
  position: absolute;
  right: calc(100% + 0.4rem);
  translate: 0 -50%;
  color: var(--faint);
  font-size: 0.75rem;
  white-space: nowrap;
}

.cursor {
  position: absolute;
  inset-block: 0;
  width: 6%;
  translate: -50%;
  background: #ffffff14;
  transition: left 0.12s;
}

.drawn, .drawn > svg { position: absolute; inset: 0; width: 100%; height: 100%; overflow: visible }
.drawn { container-type: size }
polygon { opacity: 0.1 }

polyline {
  fill: none;
  stroke-width: 2;
  stroke-linecap: round;
  stroke-linejoin: round;
  vector-effect: non-scaling-stroke;
}

.right { stroke-width: 6 }
.sample { display: none; flex: none; width: 33px; height: 8px }

.dot, .buzz-mark, .doubt-mark { position: absolute; border-radius: 50%; box-shadow: 0 0 0 2px var(--night) }

.dot {
  width: 0.65rem;
  height: 0.65rem;
  background: var(--tone);
  translate: -50% -50%;
  transition: left 0.12s, top 0.12s;
}

/* A mark fits its card's column. It also fits the --room that graph.stet gives it, with a gap where
   its join shows. */
.pile {
  --size: min(clamp(1.4rem, 3vw, 2.2rem) + 6px, 2.6rem, 100cqw / 11 - 2px, var(--room) * 1cqh - 11px);
  --step: calc(var(--size) + 10px);
  --inset: 0px;
  --highest: var(--inset);
  position: absolute;
  inset-block: 0;
}

.crowded { --inset: calc(var(--size) / 2 + 7px) }

/* A mark is as near its point as it can be, below those above it and with room for the rest. */
.spot {
  --lowest: calc(100% - var(--inset) - var(--marks-below) * var(--step));
  --top: clamp(var(--highest), var(--point), var(--lowest));
}

.below { --highest: calc(var(--top) + var(--step)) }

.join {
  position: absolute;
  top: min(var(--top), var(--point));
  width: 2px;
  height: max(var(--top) - var(--point), var(--point) - var(--top));
  background: var(--tone);
  translate: -50%;
}

.buzz-mark, .doubt-mark {
  --portrait-size: calc(var(--size) - 6px);
  top: var(--top);
  z-index: 1;
  padding: 3px;
  background: var(--tone);
  translate: -50% -50%;
}

/* A doubt's mark is square, with a question mark in its corner that's neither red nor green. */
.doubt-mark { border-radius: 12% }

.doubt-mark b {
  position: absolute;
  right: 0;
  bottom: 0;
  width: 50%;
  height: 50%;
  border-radius: 20%;
  color: var(--night);
  background: var(--cream);
  font-size: calc(var(--portrait-size) * 0.6);
  line-height: 1.05;
  text-align: center;
}

.axis { display: grid; grid-template-columns: repeat(11, minmax(0, 1fr)); align-items: center }
.axis li { padding: 0 10%; transition: opacity 0.12s }
.later { opacity: 0.4 }

.start {
  display: flex;
  justify-content: center;
  color: var(--faint);
  font-size: 0.8rem;
  white-space: nowrap;
}

/* The thumb's center has to reach the middle of the first and last columns. */
input {
  width: auto;
  height: 1.2rem;
  min-height: 0;
  margin: 0 calc(100% / 22 - 8px);
  accent-color: var(--gold);
}

@media (prefers-reduced-motion: no-preference) {
  .drawn { animation: draw 2s linear }
}

@keyframes draw {
  from { clip-path: inset(-2rem 100% -2rem -2rem) }
  to { clip-path: inset(-2rem) }
}

@media (forced-colors: active) {
  .drawn, .sample { forced-color-adjust: none }
  .sample { display: block }
  polyline, line, .dot, .join, .buzz-mark, .doubt-mark { --ink: color-mix(in srgb, var(--tone) 55%, CanvasText) }
  polyline, line { stroke: var(--ink); stroke-width: 3; stroke-dasharray: var(--dashes); stroke-linecap: butt }
  .dot, .buzz-mark, .doubt-mark { background: var(--ink); box-shadow: 0 0 0 2px Canvas }
  .join { background: var(--ink) }
  .level, .worthwhile { border-color: GrayText }
  .cursor { border-inline: 1px solid GrayText }
  .later { opacity: 0.6 }
}
