.board { display: grid; grid-template-columns: repeat(4, minmax(13rem, 1fr)); gap: 0.6rem; overflow-x: auto }

.column {
  display: flex;
  flex-direction: column;
  padding: 0.45rem;
  border-radius: 12px;
  background: color-mix(in oklab, var(--stage) 9%, var(--canvas));
}

header { display: flex; flex-wrap: wrap; align-items: center; gap: 0 0.45rem; padding: 0.25rem 0.4rem 0.55rem }
header::before { content: ""; width: 0.55rem; height: 0.55rem; border-radius: 50%; background: var(--stage) }
h2 { margin: 0; font-size: 0.92rem; font-weight: 650 }
.count, header small { font-size: 0.78rem; color: var(--muted-foreground) }
header small { width: 100% }

.cards { flex: 1; min-height: 8rem; align-content: start }

/* The handle sits beside a card's title, so that the figures get the card's whole width. */
.cards > :global(li) { position: relative; padding: 0.45rem 0.65rem 0.55rem; border-radius: 9px; background: var(--surface) }
.cards > :global(li > button) { position: absolute; inset: 0.45rem auto auto 0.15rem; width: 24px; height: 24px; min-height: 0; padding: 3px 6px; opacity: 0.6 }

.welcome { padding-block: 4rem; border: 1px dashed var(--border); border-radius: 12px; background: var(--surface) }
.welcome h2 { font-size: 1.1rem }
.welcome .row { justify-content: center; margin-top: 1rem }
