.board {
  padding: 0.8rem 0.9rem;
  border-radius: 14px;
  background: var(--glass);
}

h3 { margin: 0 0 0.6rem; font-size: 1.1rem }

ol { display: grid; gap: 0.6rem; margin: 0; padding: 0; list-style: none }

li {
  display: flex;
  flex-wrap: wrap;
  align-items: center;
  gap: 0.25rem 0.45rem;
  margin: 0;
}

/* A rate with many decimals goes on a line of its own, if it would squeeze the name. */
.name { flex: 1 1 2.5rem }
.percent { margin-inline-start: auto }

.mix-bar {
  display: flex;
  flex-basis: 100%;
  height: 0.55rem;
  overflow: hidden;
  border-radius: 0.2rem;

  span { box-shadow: inset -1px 0 var(--background) }
  span:focus-visible { min-width: 0.4rem; outline: none; background: var(--primary) }
  &:has(:focus-visible) { outline: 2px solid var(--primary); outline-offset: 2px }
}

/* Harder subgroups are stormier. */
.shade {
  background: color-mix(in oklab, light-dark(#262450, #5a5794) var(--shade), light-dark(#cdd3ea, #eef0ff));
}

.mix-key {
  display: flex;
  flex-wrap: wrap;
  justify-content: center;
  gap: 0.1rem 0.8rem;

  i { display: inline-block; width: 0.7rem; height: 0.7rem; margin-inline-end: 0.3rem; border-radius: 0.2rem }
}
