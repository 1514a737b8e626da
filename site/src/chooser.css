.chooser {
  display: flex;
  flex-wrap: wrap;
  align-items: center;
  justify-content: space-between;
  gap: 0.75rem 2rem;
  padding: 0.8rem var(--gutter);
  background: light-dark(#e2f1d9, #17282a);
}

.group { display: flex; flex-wrap: wrap; align-items: center; gap: 0.5rem; min-width: 0 }

.column {
  display: grid;
  justify-items: start;
  gap: 0;
  max-width: 100%;
  height: auto;
  padding: 0.3rem 0.8rem;
  background: var(--background);
  line-height: 1.25;
  text-align: start;
  white-space: normal;
  overflow-wrap: anywhere;

  span { font-weight: 650 }
  small { color: var(--muted-foreground); font-size: 0.78rem; font-weight: 400 }
  &[aria-pressed="true"] { box-shadow: 0 0 0 2px var(--primary) }
  &.reverses small { color: var(--primary-text); font-weight: 650 }
}

select { width: auto; max-width: 9rem; background-color: var(--background) }
label { margin-inline-start: 0.5rem }

@media (max-width: 36rem) {
  b { flex-basis: 100% }
  .column { padding-inline: 0.6rem }
  label { margin-inline-start: 0 }
}
