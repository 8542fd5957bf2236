.portrait {
  display: block;
  flex: none;
  width: var(--portrait-size, 3.6rem);
  height: var(--portrait-size, 3.6rem);
  border-radius: 50%;
}

.stroke { fill: none; stroke-width: 4; stroke-linecap: round }
