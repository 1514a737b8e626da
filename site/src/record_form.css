form {
  display: flex;
  flex-flow: row wrap;
  align-items: end;
  gap: 0.6rem;
  max-width: none;
  padding: 0.9rem;
  border-radius: 14px;
  background: var(--muted);
}

label { flex: 2 1 8rem; gap: 0; min-width: 0; overflow-wrap: anywhere }
.count { flex: 1 1 5.5rem }
form :global(input) { width: 100%; margin-top: 0.35rem; background: var(--background) }
.danger { flex-basis: 100% }
button { align-self: end }
