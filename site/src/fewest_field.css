/* A message wraps under the field, and doesn't push the other controls aside. */
.fewest { width: min-content; margin-inline-end: auto }

label { display: flex; align-items: center; gap: 0.5rem; font-size: inherit; white-space: nowrap }
input { width: 4.5rem; min-width: 4.5rem; background: var(--background) }
p { margin-top: 0.25rem; font-size: 0.8rem }
