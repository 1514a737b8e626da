@import "stet/look";

@palette { color: #5546c8 }

:root {
  --font-heading: "Iowan Old Style", "Palatino Linotype", Palatino, Georgia, serif;
  --font-size: 15px;
  --radius: 10px;
  --page-width: 1240px;
  --gutter: max(1rem, (100% - var(--page-width)) / 2);
  --sky-top: light-dark(#c5e2fb, #0f1433);
  --sky-low: light-dark(#fdf4e7, #2f2a58);
  --cloud: light-dark(#fff, #57538a);
  --glass: light-dark(#ffffffb8, #ffffff12);
  --stripe-ink: #1d1838;
}

/* The competitors' colors, from first overall to last. Dark text can be read on each of them. */
.tone-0 { --tone: #f4686a }
.tone-1 { --tone: #f88a52 }
.tone-2 { --tone: #fab23c }
.tone-3 { --tone: #f2d345 }
.tone-4 { --tone: #b5d553 }
.tone-5 { --tone: #62c97c }
.tone-6 { --tone: #3fc9b2 }
.tone-7 { --tone: #47bfe3 }
.tone-8 { --tone: #5fa8f6 }
.tone-9 { --tone: #8192f7 }
.tone-10 { --tone: #9c85f2 }
.tone-11 { --tone: #b880ea }

.masthead {
  display: flex;
  flex-wrap: wrap;
  align-items: center;
  justify-content: space-between;
  gap: 0.5rem 2rem;
  padding: 0.75rem var(--gutter);
  background: var(--sky-top);

  h1 { margin: 0; font-size: 1.3rem }
  nav { display: flex; flex-wrap: wrap; gap: 0.15rem }

  a {
    padding: 0.3rem 0.75rem;
    border-radius: 1rem;
    color: inherit;
    font-size: 0.9rem;
    text-decoration: none;

    &:hover { background: var(--glass) }
    &[aria-current] { background: var(--foreground); color: var(--background) }
  }
}

main { padding: 0 }
h2, h3, p { margin: 0 }
h2, h3 { font-family: var(--font-heading) }

.sky {
  padding: 0.5rem var(--gutter) 1.5rem;
  background: linear-gradient(var(--sky-top), var(--sky-low));
}

/* The verdict */

.verdict {
  display: grid;
  justify-items: center;
  gap: 0.35rem;
  text-align: center;

  h2 {
    max-width: 62rem;
    font-size: clamp(1.45rem, 1rem + 1.5vw, 2.2rem);
    line-height: 1.15;
    text-wrap: balance;
    overflow-wrap: anywhere;
  }
}

.verdict-label {
  padding: 0.15rem 0.75rem;
  border-radius: 1rem;
  background: var(--glass);
  font-size: 0.75rem;
  font-weight: 700;
  letter-spacing: 0.08em;
  text-transform: uppercase;

  &[data-verdict="full"] {
    background: linear-gradient(90deg, #b880ea, #5fa8f6, #62c97c, #fab23c, #f4686a);
    color: var(--stripe-ink);
  }
}

.verdict-detail { max-width: 62rem; text-wrap: balance; overflow-wrap: anywhere }

.empty-sky {
  display: block;
  width: min(100%, 24rem);
  margin: 1.25rem auto 0;
  fill: none;

  path { stroke: var(--tone); stroke-width: 3.5; stroke-dasharray: 0.1 7; stroke-linecap: round }
}

/* A line of any ranking */

.place {
  min-width: 1.4rem;
  border-radius: 1rem;
  background: var(--tone);
  color: var(--stripe-ink);
  font-size: 0.75rem;
  font-weight: 700;
  line-height: 1.4rem;
  text-align: center;
}

.name { line-height: 1.15; overflow-wrap: anywhere }
.percent { font-variant-numeric: tabular-nums }

.unknown {
  color: var(--muted-foreground);

  .place { outline: 1px dashed; outline-offset: -1px; background: none; color: inherit }
  .percent { font-style: italic; font-weight: 400 }
}

/* The parts under the sky */

.part {
  display: grid;
  grid-template-columns: minmax(0, 1fr);
  gap: 1rem;
  padding: 2.25rem var(--gutter) 0.5rem;

  h2 { font-size: 1.6rem; overflow-wrap: anywhere }
}

/* Only the rows in view are drawn, so the table can't size its columns by them. Any room that's left
   over is shared out, and if there's too little, it scrolls sideways. */
.ledger th { width: max(120px, var(--longest-count) + 1.25rem) }
.ledger th:first-child { width: 120px }
.ledger tr:has(.total) { --row-background: var(--muted) }

.explanation {
  display: grid;
  grid-template-columns: repeat(auto-fit, minmax(min(18rem, 100%), 1fr));
  gap: 1.5rem 3rem;
  margin-top: 2.5rem;
  padding: 2.25rem var(--gutter) 3rem;
  background: linear-gradient(var(--sky-low), var(--sky-top));

  h2 { margin-bottom: 0.4rem; font-size: 1.25rem }
}
