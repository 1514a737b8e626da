.stack { --gap: 1.25rem; min-width: 0 }
section { display: grid; grid-template-columns: minmax(0, 1fr); gap: 0.5rem }
ul { margin: 0; padding: 0; list-style: none }

.roles {
  display: grid;
  grid-template-columns: repeat(auto-fill, minmax(9.25rem, 1fr));
  gap: 0.5rem;

  li {
    display: grid;
    grid-template: auto 1fr auto / minmax(0, 1fr);
    gap: 0.15rem;
    margin: 0;
    padding: 0.5rem;
    border-radius: var(--radius);
    background: var(--muted);
    overflow-wrap: anywhere;
  }

  /* A column of notes can have long values. */
  small {
    display: -webkit-box;
    align-self: start;
    overflow: hidden;
    color: var(--muted-foreground);
    -webkit-box-orient: vertical;
    -webkit-line-clamp: 3;
  }

  select { width: 100%; margin-top: 0.2rem; background-color: var(--background) }
  .ignored b { color: var(--muted-foreground); font-weight: 400 }
}
