/* The width is set so that a message doesn't move the field sideways. */
.fewest { display: grid; gap: 0.25rem; width: min(15.5rem, 100%); margin-inline-end: auto }

label { display: flex; align-items: center; gap: 0.5rem; font-size: inherit }
input { width: 4.5rem; background: var(--background) }
p { font-size: 0.8rem }
