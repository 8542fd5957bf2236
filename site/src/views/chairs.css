.chairs {
  --portrait-size: 4.8rem;
  display: grid;
  grid-template-columns: repeat(4, minmax(0, 1fr));
  gap: 0.7rem;
}

li {
  display: flex;
  flex-direction: column;
  align-items: center;
  gap: 0.5rem;
  padding: 1rem;
  border: 1px solid #ffffff14;
  border-top: 0.2rem solid var(--seat);
  border-radius: 0.3rem 0.3rem 0.9rem 0.9rem;
  background: var(--panel);
  text-align: center;
}

h3, input {
  height: 2.3rem;
  min-height: 0;
  color: var(--seat);
  font: 700 1.2rem / 2.3rem var(--font-heading);
  white-space: nowrap;
}

h3 small { color: var(--faint); font-size: 0.75em; font-style: italic; font-weight: 400 }
input { width: 100%; border-color: var(--edge); background: var(--night); text-align: center }
input::placeholder { color: var(--seat); opacity: 0.7 }

p { flex: 1; color: var(--faint); font-size: 0.9rem }
b { color: var(--cream) }
button { width: 100% }

@media (max-width: 800px) {
  .chairs { --portrait-size: 3.2rem; grid-template-columns: repeat(2, minmax(0, 1fr)) }
  li { padding: 0.6rem }
  h3, input { font-size: 1rem }
  p { font-size: 0.8rem }
  button { padding-inline: 0; font-size: 0.85rem }
}
