.preview, [role="status"] {
  display: grid;
  grid-template-columns: minmax(0, 1fr);
  gap: 0.5rem;
  overflow-wrap: anywhere;
}

/* No name or count is cut short, so a long one wraps. */
.preview :global(table) { width: 100%; min-width: 0; table-layout: auto }
.preview :global(:is(th, td)) { max-width: none; white-space: normal; overflow-wrap: normal }
.preview :global(:is(th, td):first-child) { min-width: 6rem; overflow-wrap: anywhere }
