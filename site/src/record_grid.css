/* A click focuses the whole grid. If the page then scrolled to show all of it, the second half of a
   double click would land on another row. */
.record-grid:hover :global([role="grid"]) { scroll-margin-block: -9999rem }

/* The grid says that it has changed cells, even if the sheet then turns them down. */
.refused ~ :global(.grid-news) { visibility: hidden }
