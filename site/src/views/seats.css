.seats { display: grid; grid-template-columns: repeat(4, minmax(0, 1fr)); gap: 0.7rem }

li {
  container-type: inline-size;
  position: relative;
  display: grid;
  grid-template-columns: auto minmax(0, 1fr) auto;
  align-items: center;
  gap: 0.4rem 0.7rem;
  padding: 0.6rem 0.8rem 0.45rem;
  border: 1px solid #ffffff14;
  border-top: 0.2rem solid var(--seat);
  border-radius: 0.3rem 0.3rem 0.9rem 0.9rem;
  background: var(--panel);
  transition: translate 0.15s, box-shadow 0.15s;
}

.answering {
  translate: 0 -0.4rem;
  box-shadow: 0 0 0 2px var(--seat), 0 0 2.5rem -0.3rem var(--seat);
}

.who { display: grid }
.name, .doing { overflow: hidden; text-overflow: ellipsis; white-space: nowrap }
.name { color: var(--seat); font-weight: 600 }
.score { font: 700 1.7rem / 1.1 var(--font-heading) }
.temper { align-self: start; color: var(--faint); font-size: 0.8rem; font-style: italic }

p {
  display: flex;
  grid-column: 1 / -1;
  justify-content: space-between;
  gap: 0.5rem;
  padding-top: 0.35rem;
  border-top: 1px solid var(--edge);
  color: var(--faint);
}

/* These sit on the desk's edge, as a key does on an answer's, so that they fit a phone too. */
.keys {
  position: absolute;
  top: -0.1rem;
  left: 50%;
  display: flex;
  translate: -50% -50%;
  pointer-events: none;
}

.keys :global(kbd kbd) { border: 0; border-radius: 0.3em; background: var(--seat) }

.stake { color: var(--gold) }
.gain { color: var(--gain) }
.loss { color: var(--loss) }

.buzzer {
  width: 3.2rem;
  height: 3rem;
  padding: 0;
  border: 0;
  border-radius: 50%;
  color: white;
  background: radial-gradient(circle at 40% 25%, #f2564d, #b81f2a 70%);
  box-shadow: 0 0.25rem 0 #66111a;
  font-size: 1.3rem;
  font-weight: 700;
  touch-action: manipulation;
}

.doubt {
  flex-direction: column;
  gap: 0;
  width: 2.9rem;
  height: 3rem;
  padding: 0;
  border: 0;
  border-radius: 0.6rem;
  color: white;
  background: #5560d0;
  box-shadow: 0 0.25rem 0 #272d73;
  font-size: 0.75rem;
  line-height: 1.15;
  touch-action: manipulation;
}

.doubt b { font-size: 1.5em }
button { min-width: 40px; min-height: 40px }
button:disabled { translate: 0 0.2rem; box-shadow: none; opacity: 0.45 }

.with-doubts {
  --portrait-size: 2.6rem;
  grid-template-columns: auto minmax(0, 1fr) auto auto;
  grid-template-rows: 3.6rem;
  column-gap: 0.4rem;
  padding-inline: 0.6rem;
}

.with-doubts .temper { grid-column: 3 / -1 }
.has-doubted .doing { white-space: normal }

/* A tablet or a phone has smaller desks. */
@media (max-width: 900px) {
  .seats { --portrait-size: 2rem; column-gap: 0.45rem; font-size: 0.85rem }
  li { gap: 0.25rem 0.4rem; padding-inline: 0.5rem }
  .score { font-size: 1.15rem }
  .temper { font-size: 0.7rem }
  .buzzer { width: 2.75rem; height: 2.6rem }
  .doubt { width: 2.5rem; height: 2.6rem; font-size: 0.7rem }

  /* To make room for the second button, the portrait goes under the name. */
  .with-doubts {
    --portrait-size: 1.15rem;
    grid-template-rows: repeat(2, max(1.3rem, 20px));
    gap: 0 0.25rem;
    padding-inline: 0.35rem;
  }

  .with-doubts .who { display: contents }
  .with-doubts .name { grid-area: 1 / 1 / 2 / 3 }
  .with-doubts .score { font-size: 0.95rem }
  .with-doubts :is(button, .temper) { grid-row: 1 / 3 }

  /* A desk this narrow has room beside its portrait for a score of `short_score_length`, in
     seats.stet. A longer one needs the portrait's room too. */
  @container (max-width: 10.5rem) {
    .long-score:has(.doubt) > :global(.portrait) { --portrait-size: 0 }
  }

  /* The narrowest phones have no room for a portrait, whatever the score. */
  @media (max-width: 360px) {
    .with-doubts { --portrait-size: 0; column-gap: 0.15rem }
  }
}

/* An upright phone has two rows of desks, with room between them for the keys and a doubt's line. */
@media (max-width: 660px) {
  .seats { grid-template-columns: repeat(2, minmax(0, 1fr)); row-gap: 1.1rem }
}

/* A tablet, a phone or a short window has smaller keys. */
@media (max-width: 900px), (max-height: 600px) {
  .keys :global(kbd kbd) { height: 0.85rem; font-size: 0.7rem }
}

/* A small window, by the query that app.css explains. A desk that rose would cover the buttons
   above it. */
@media (max-width: 700px), (max-height: 600px), (max-width: 900px) and (max-height: 800px) {
  .answering { translate: none }
}

/* A tablet keeps a desk's last line, in less room. */
@media (700px < width <= 900px) and (height > 450px) {
  li { padding-block: 0.35rem 0.25rem }
  .with-doubts p { margin-top: 0.25rem }
  .has-doubted p { font-size: 0.75rem }
}

/* A phone, either way up, has no room for that line, and the answers already show who holds them. */
@media (max-width: 700px), (max-height: 450px) {
  li { padding-block: 0.35rem }
  p { display: none }

  /* A doubt's line sits on the desk's lower edge, where it moves and hides nothing. */
  .has-doubted p {
    position: absolute;
    top: 100%;
    left: 50%;
    display: flex;
    grid-column: auto;
    gap: 0.3em;
    max-width: 100%;
    padding: 0 0.2em;
    border: 0;
    border-radius: 0.3em;
    background: var(--panel);
    font-size: max(0.7rem, 10px);
    line-height: 1.1;
    translate: -50% -2px;
  }

  .has-doubted .doing { white-space: nowrap }
}

@media (forced-colors: active) {
  .buzzer, .doubt { border: 1px solid }
}
