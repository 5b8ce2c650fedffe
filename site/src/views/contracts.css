.contracts { display: grid; grid-template-columns: repeat(auto-fill, minmax(min(36rem, 100%), 1fr)); gap: 1rem }

.contract {
  display: grid;
  grid-template-columns: minmax(0, 1fr);
  align-content: start;
  gap: 0.6rem;
  padding: 1rem 1.2rem;
  border: 1px solid var(--border);
  border-radius: 12px;
  background: var(--surface);
}

header { display: flex; align-items: center; gap: 0.25rem }
h2 { flex: 1; margin: 0; font-size: 1.05rem; overflow-wrap: anywhere }
p { margin: 0 }
.terms { font-size: 0.85rem; color: var(--muted-foreground) }
.tiers { display: flex; flex-wrap: wrap; gap: 0.35rem; margin: 0; padding: 0; list-style: none }
.tiers li { margin: 0 }
.contract :global(tbody tr:nth-child(2) > *) { font-weight: 700 }

/* A row's name wraps, so that its figures aren't cut off. */
.contract :global(tbody .card-top) { white-space: normal }
