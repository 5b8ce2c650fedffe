.note {
  --tone: var(--caution);
  display: flex;
  gap: 0.55rem;
  padding: 0.6rem 0.75rem;
  border: 1px solid color-mix(in oklab, var(--tone) 18%, transparent);
  border-radius: 10px;
  background: var(--caution-wash);
  font-size: 0.82rem;
  line-height: 1.4;
  overflow-wrap: anywhere;
}

.lost { --tone: var(--loss); background: var(--loss-wash) }
.pair-note { --tone: var(--pair); background: var(--pair-wash) }
.note > :global(svg) { flex: none; margin-top: 0.1rem; color: var(--tone) }
.note > div { display: grid; flex: 1; gap: 0.15rem }
b { color: var(--tone); font-weight: 650 }
p, dl, dd { margin: 0 }
dl { display: grid; gap: 0 }
dl div { display: flex; justify-content: space-between; gap: 0.5rem }
dt { font: inherit; color: inherit }
.both { margin-top: 0.15rem; padding-top: 0.15rem; border-top: 1px solid color-mix(in oklab, var(--tone) 25%, transparent); font-weight: 700 }
.calm, .link { font-size: 0.82rem; justify-self: start }
.calm { color: var(--muted-foreground) }
