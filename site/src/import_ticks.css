.ticks {
  display: grid;
  grid-template-columns: minmax(0, 1fr);
  gap: 0.5rem;
  padding: 0.5rem 0;
  border-top: 1px solid var(--border);
  overflow-wrap: anywhere;
}

header, .values { display: flex; flex-wrap: wrap; align-items: center; gap: 0.25rem }
b { margin-inline-end: auto }
label { min-height: 1.75rem; padding-inline-end: 1rem; font-weight: 400 }
input { flex: none }
