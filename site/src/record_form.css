form {
  display: flex;
  flex-flow: row wrap;
  align-items: end;
  gap: 0.6rem;
  max-width: none;
  padding: 0.9rem;
  border-radius: 14px;
  background: var(--muted);
}

label { flex: 2 1 8rem; min-width: 0; overflow-wrap: anywhere }
.count { flex: 1 1 5.5rem }
form :global(input) { width: 100%; background: var(--background) }
.danger { flex-basis: 100% }
button { align-self: end }
