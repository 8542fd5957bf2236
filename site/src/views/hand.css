/* The cards take the height that the rest of the table leaves, up to their full size. */
.hand {
  display: grid;
  flex: 1 0 0px;
  grid-auto-rows: minmax(0, 1fr);
  grid-template-columns: repeat(10, minmax(0, 14vh));
  justify-content: center;
  gap: 0.9rem 0.7rem;
  min-height: 54px;
  max-height: max-content;
}

li {
  position: relative;
  justify-self: center;
  max-height: 100%;
  aspect-ratio: 5 / 7;
  perspective: 40rem;
}

.flipper {
  position: relative;
  transform-style: preserve-3d;
  transition: transform 0.5s cubic-bezier(0.2, 0.7, 0.3, 1);
}

.front, .back {
  border-radius: 9% / 6.5%;
  box-shadow: 0 0.3rem 0.8rem #0007;
  backface-visibility: hidden;
}

.front { position: absolute; inset: 0; transform: rotateY(180deg) }
.turned .flipper { transform: rotateY(180deg) }

.next { --medal: var(--gold); --medal-ink: #4a0f1a }
.next .flipper { transform: translateY(-0.35rem) }
.next .back { box-shadow: 0 0 1.5rem #f6c75999 }

.place {
  position: absolute;
  top: -0.6em;
  left: 50%;
  width: 1.5em;
  translate: -50%;
  border-radius: 50%;
  background: var(--night);
  font-size: clamp(0.65rem, 1.5vw, 0.9rem);
  line-height: 1.5;
  text-align: center;
}

.fuse {
  position: absolute;
  inset: auto 0 -0.45rem;
  height: 0.3rem;
  margin: auto;
  border-radius: 1rem;
  background: var(--gold);
  transition: width 60ms linear;
}

@media (orientation: portrait) {
  .hand {
    grid-template-columns: repeat(5, minmax(0, max(3.3rem, 22vh - 7rem)));
    gap: 0.75rem 0.5rem;
    min-height: calc(108px + 0.75rem);
  }
}

@media (prefers-reduced-motion: reduce) {
  .flipper { transition: none }
}

@media (forced-colors: active) {
  .fuse { background: CanvasText }
}
