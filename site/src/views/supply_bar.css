.bar { position: relative; height: 8px; margin-block: 4px; border-radius: 4px; background: var(--well); }
.bar i { position: absolute; inset-block: 0; }
.bar .delivery { inset-block: -4px; margin-left: -1px; }

i { border-radius: 4px; }
.at-home { background: var(--at-home); }
.bought { background: var(--bought); }
.forward { background: var(--forward); }
.away { border-radius: 0; background: var(--away); }
i.delivery { max-width: 3px; min-width: 3px; background: var(--delivery); }

.legend { display: flex; flex-wrap: wrap; gap: 0 0.875rem; color: var(--muted-foreground); font-size: 0.8125rem; }
.legend span { display: flex; gap: 0.35rem; align-items: center; }
.legend i { width: 0.75rem; height: 0.75rem; }
