/* A click focuses the whole grid. If the page then scrolled to show all of it, the second half of a
   double click would land on another row. */
.record-grid:hover :global([role="grid"]) { scroll-margin-block: -9999rem }

/* See refusal_notice, in record_grid.stet. */
.hides-news ~ :global(.grid-news) { visibility: hidden }
