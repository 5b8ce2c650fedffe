.product { display: grid; flex: 1; gap: 0.3rem; min-width: 0; overflow-wrap: anywhere }
header { display: flex; align-items: start; justify-content: space-between; gap: 0.25rem; padding-inline-start: 1.05rem }
.more { width: 1.5rem; height: 1.5rem; min-height: 0; margin-inline-end: -0.3rem; padding: 0 }
h3 { margin: 0; font-size: 0.92rem; font-weight: 650; line-height: 1.5rem }
p { margin: 0 }

.route { margin-top: -0.35rem; font-size: 0.75rem; color: var(--muted-foreground) }
.route span { display: inline-block }
.net { display: flex; flex-wrap: wrap; align-items: baseline; gap: 0 0.4rem; font-size: 1.1rem; font-weight: 700 }
.net small { font-size: 0.72rem; font-weight: 400; color: var(--muted-foreground) }

footer { display: flex; flex-wrap: wrap; gap: 0 0.7rem; font-size: 0.75rem; color: var(--muted-foreground) }
footer button { display: inline-flex; align-items: center; gap: 0.25rem; min-height: 1.5rem; color: inherit; font: inherit; text-align: start; text-decoration: none }
footer button:hover { color: var(--primary-text); text-decoration: underline }
footer :global(svg) { flex: none; width: 0.85rem; height: 0.85rem }
.approval :global(svg) { color: var(--gain) }
