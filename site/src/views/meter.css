.standing { padding: 0.55rem 0.8rem; border: 1px solid var(--border); border-radius: 10px; background: var(--surface) }
header, .status-line { display: flex; justify-content: space-between; align-items: baseline; gap: 0.6rem; margin: 0 }
h3 { margin: 0; font-size: 0.88rem; font-weight: 650; overflow-wrap: anywhere }
b { font-size: 0.88rem; font-variant-numeric: tabular-nums }
.status-line { font-size: 0.78rem; color: var(--muted-foreground) }

.meter { position: relative; margin-top: calc(var(--top-row) * 0.9rem); padding: 1.25rem 0 0.5rem }
.track { position: relative; height: 0.6rem; border-radius: 3px; background: var(--muted); overflow: hidden }
.track > div { position: absolute; inset: 0 auto 0 0 }
.was { background: repeating-linear-gradient(135deg, #8a9a9a 0 1.5px, transparent 1.5px 4px) }
.now { background: #14a06f }
.now.unmet { background: #8a9a9a }
.now.dropped { background: #dd5440 }

.tick { position: absolute; top: 1rem; width: 2px; height: 1.05rem; margin-left: -1px; background: var(--foreground) }
.tick span { position: absolute; bottom: calc(100% + var(--row) * 0.9rem); left: 50%; translate: -50%; font-size: 0.7rem; line-height: 1.2; color: var(--muted-foreground) }
.reached span { color: var(--foreground); font-weight: 700 }

.ahead { width: 0.6rem; height: 0.4rem; background: #e09a1a; clip-path: polygon(50% 0, 100% 100%, 0 100%) }
.meter .ahead { position: absolute; bottom: 0.05rem; translate: -50% }

.legend { display: flex; flex-wrap: wrap; gap: 0.2rem 0.9rem; margin: 0; font-size: 0.72rem; color: var(--muted-foreground) }
.legend span { display: inline-flex; align-items: center; gap: 0.3rem }
.legend :is(.now, .was) { width: 0.9rem; height: 0.5rem; border-radius: 2px }

@media (prefers-reduced-motion: no-preference) {
  .meter div { transition: width 0.4s ease, left 0.4s ease, background-color 0.4s }
}
