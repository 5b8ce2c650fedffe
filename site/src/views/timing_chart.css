figure { display: grid; gap: 0.3rem; margin: 0 }
figcaption { display: flex; flex-wrap: wrap; justify-content: space-between; gap: 0 1rem; margin: 0 0 0.3rem; font-size: 0.78rem; color: var(--muted-foreground) }
svg { display: block; width: 100%; overflow: visible; cursor: ew-resize; touch-action: pan-y }

polygon { fill-opacity: 0.25; stroke-width: 1.5; stroke-linejoin: round }
.gains { fill: #14a06f; stroke: #14a06f }
.losses { fill: #dd5440; stroke: #dd5440 }
.past { fill: var(--muted-foreground); opacity: 0.15 }
.zero { stroke: var(--muted-foreground); stroke-width: 2 }
.cursor { stroke: var(--foreground); stroke-dasharray: 3 3 }
circle { fill: var(--foreground); stroke: var(--surface); stroke-width: 2 }

.months { position: relative; height: 1rem; overflow: hidden; font-size: 0.68rem; color: var(--muted-foreground) }
.months span { position: absolute; padding-inline-start: 2px; border-inline-start: 1px solid var(--border) }
