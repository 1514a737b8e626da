.stack { --gap: 0.7rem }

.line {
  display: flex;
  flex-direction: row;
  align-items: center;
  gap: 0.5rem;

  input { flex: 1; min-width: 0 }
}

.done { align-self: end; justify-self: end }
