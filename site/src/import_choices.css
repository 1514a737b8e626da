.stack { --gap: 1.25rem; min-width: 0 }
section { display: grid; grid-template-columns: minmax(0, 1fr); gap: 0.5rem }
h3 { overflow-wrap: anywhere }
ul { margin: 0; padding: 0; list-style: none }

.roles, .marks {
  display: grid;
  grid-template-columns: repeat(auto-fill, minmax(9.25rem, 1fr));
  gap: 0.5rem;

  li {
    display: flex;
    flex-direction: column;
    gap: 0.25rem;
    margin: 0;
    padding: 0.5rem;
    border-radius: var(--radius);
    background: var(--muted);
    overflow-wrap: anywhere;
  }

  /* A column of notes can have long values. */
  small {
    display: -webkit-box;
    overflow: hidden;
    color: var(--muted-foreground);
    -webkit-box-orient: vertical;
    -webkit-line-clamp: 3;
  }

  select { width: 100%; margin-top: auto; background-color: var(--background) }
  .ignored b { color: var(--muted-foreground); font-weight: 400 }
}
