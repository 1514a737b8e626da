.cards {
  display: grid;
  grid-template-columns: repeat(auto-fit, minmax(min(10.5rem, 100%), 1fr));
  gap: 0.75rem;
}

.small-rainbow {
  display: flex;
  flex-direction: column;
  gap: 0.7rem;
  padding: 0.9rem;
  max-width: 30rem;
  border: 1px solid var(--border);
  border-radius: 14px;
}

.overall { border-color: transparent; background: linear-gradient(var(--sky-top), var(--sky-low)) border-box }

h3 { font-size: 1.15rem; text-align: center; overflow-wrap: anywhere }

svg { width: min(100%, 17rem); margin-inline: auto; fill: none }
.track { stroke: var(--tone); opacity: 0.3 }
.filled { stroke: var(--tone) }
.dotted { stroke: var(--muted-foreground); stroke-width: 2; stroke-dasharray: 0.1 6; stroke-linecap: round }

ol { display: grid; gap: 0.3rem; margin: 0; padding: 0; list-style: none; font-size: 0.875rem }

li {
  display: flex;
  flex-wrap: wrap;
  align-items: center;
  gap: 0 0.4rem;
  margin: 0;
}

.who { display: grid; flex: 1 1 2.5rem }
.percent { margin-inline-start: auto }
small { color: var(--muted-foreground); font-size: 0.8rem; line-height: 1.2 }

.remark {
  margin-top: auto;
  padding: 0.3rem 0.5rem;
  border-radius: 0.5rem;
  background: var(--muted);
  font-size: 0.8rem;
  text-align: center;
  overflow-wrap: anywhere;
}

.opposes { background: light-dark(#efe4fc, #3a2a5c); font-weight: 650 }

button { justify-self: center }

@media (max-width: 36rem) {
  .cards { grid-template-columns: repeat(2, minmax(0, 1fr)); gap: 0.5rem }
  .small-rainbow { padding: 0.6rem }
}
