figure { margin: 0; color: var(--muted-foreground); }
.chart { position: relative; margin: 1.25rem 0 1.75rem; border-top: 1px dashed var(--border); font-size: 0.75rem; }
svg { display: block; width: 100%; height: 8rem; overflow: visible; }
polygon { fill-opacity: 0.35; stroke-width: 1.5; stroke-linejoin: round; vector-effect: non-scaling-stroke; }
.past { fill: var(--at-home); stroke: var(--at-home); }
.future { fill: var(--bought); stroke: var(--bought); }

span { position: absolute; white-space: nowrap; }
.top { bottom: 100%; }
.start, .today { top: 100%; }
.today { translate: -50%; }
.delivery { inset-block: -1.2rem 0; padding-right: 0.35rem; border-right: 2px solid; color: var(--delivery); }
