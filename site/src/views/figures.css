.signed { font-variant-numeric: tabular-nums; white-space: nowrap }
.gain { color: var(--gain) }
.loss { color: var(--loss) }

.parts { display: grid; gap: 1px; margin: 0; font-size: 0.78rem; color: var(--muted-foreground) }
.parts div { display: flex; justify-content: space-between; gap: 0.5rem }
.parts dt { font: inherit; color: inherit }
.parts dd { margin: 0; font-variant-numeric: tabular-nums; white-space: nowrap }

.span { padding: 0.6rem 0.8rem; border-radius: 9px; background: var(--muted) }
.span p { display: flex; justify-content: space-between; gap: 0.5rem; margin: 0 0 0.25rem; font-weight: 650 }
