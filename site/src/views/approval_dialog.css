.subject { display: flex; gap: 0.6rem; margin: 0; padding: 0.7rem 0.8rem; border-radius: 8px; background: var(--muted) }
.subject :global(svg) { flex: none; margin-top: 0.15rem; color: var(--primary-text) }
.record { margin: 0 }
