.planner { display: grid; grid-template-columns: minmax(0, 1fr) 32rem; grid-template-rows: auto 1fr; gap: 1rem; align-items: start }

.panel { padding: 1rem 1.2rem; border: 1px solid var(--border); border-radius: 12px; background: var(--surface) }
.proposal, .answer, .considered { display: grid; grid-template-columns: minmax(0, 1fr); gap: 0.6rem }
.proposal { grid-area: 1 / 2 / span 2 }

/* A row that the pointer is over keeps the highlight that the table gives it. */
.considered :global(:is(thead tr, tr:not(:hover))) { --row-background: var(--surface) }

/* The last answer fades while the next is worked out, unless that's too quick to notice. */
.panel :global([aria-busy="true"]) { opacity: 0.25; transition: opacity 0.1s 0.1s }

header { display: flex; justify-content: space-between; align-items: baseline }
h2 { margin: 0; font-size: 1.05rem }
h3 { margin: 0.3rem 0 0; font-size: 0.85rem; color: var(--muted-foreground) }
p { margin: 0 }

.plan-gain { display: grid; font-size: 1.8rem; font-weight: 700; line-height: 1.2 }
.plan-gain small { font-size: 0.8rem; font-weight: 400; color: var(--muted-foreground) }

.spans { display: grid; grid-template-columns: repeat(auto-fit, minmax(min(14rem, 100%), 1fr)); gap: 0.6rem }

.actions { display: flex; flex-wrap: wrap; align-items: center; gap: 0.4rem 0.8rem }
.actions small { flex: 1 1 12rem }

.picked { display: grid; gap: 0; margin: 0; padding: 0; list-style: none; font-size: 0.88rem }
.picked li { display: flex; flex-wrap: wrap; align-items: center; gap: 0.1rem 0.5rem; margin: 0; padding-block: 0.35rem; border-top: 1px solid var(--border) }
.picked b { font-weight: 600; overflow-wrap: anywhere }
.day { margin-inline-start: auto; white-space: nowrap; color: var(--muted-foreground) }

@media (width < 72rem) {
  .planner { grid-template-columns: minmax(0, 1fr); grid-template-rows: none }
  .proposal { grid-area: auto }
}
