section { margin-top: 1.75rem; }
h2 { margin: 0 0 0.75rem; }
ul { margin: 0; padding: 0; list-style: none; }
.record { display: grid; grid-template-columns: 100%; gap: 0.375rem; margin: 0; padding: 0.75rem 1.25rem 1rem; }
.record + .record { border-top: 1px solid var(--border); }
header { display: flex; align-items: center; justify-content: space-between; }
dl { display: grid; grid-template-columns: 100%; gap: 0.25rem; margin: 0; color: var(--muted-foreground); font-variant-numeric: tabular-nums; }
dl > div { display: flex; justify-content: space-between; gap: 1rem; }
dt, dd { margin: 0; color: inherit; font: inherit; }
dt { overflow-wrap: anywhere; }
.replaced dl { text-decoration: line-through; }
.copy { display: flex; flex-wrap: wrap; gap: 0 0.5rem; margin: 0; padding: 0.5rem 0.75rem; border-radius: 8px; background: var(--well); font-size: 0.875rem; }
.link { font-size: inherit; }
