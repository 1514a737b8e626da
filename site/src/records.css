header {
  display: flex;
  flex-wrap: wrap;
  align-items: end;
  justify-content: space-between;
  gap: 0.75rem 2rem;
}

.row { --gap: 0.35rem }

.so-far {
  font-family: var(--font-heading);
  font-size: 1.1rem;
  overflow-wrap: anywhere;
}
