textarea {
  width: 100%;
  height: 11rem;
  field-sizing: fixed;
  contain: strict;
  font-family: ui-monospace, monospace;
  font-size: 0.85rem;
  white-space: pre;
}

footer { justify-content: end }

/* If it were centered, the choices would move under the pointer whenever the preview changed. */
.import:has(.panes) {
  width: 68rem;
  max-width: calc(100vw - 1rem);
  max-height: calc(100dvh - 1rem);
  margin-top: 0.5rem;

  textarea { height: 7.5rem }
}

.panes { display: grid; grid-template-columns: minmax(0, 1fr); gap: 1.25rem 2rem }

/* The preview stays in sight while the choices scroll. */
@media (min-width: 56rem) {
  .panes { grid-template-columns: minmax(0, 1fr) 22rem; align-items: start }
  .panes > :global(.preview) { position: sticky; top: 0 }
}
