h2 { margin: 0 0 0.75rem; }
.receipt { display: grid; gap: 1rem; padding: 1.25rem; }
dl { display: grid; grid-template-columns: 100%; gap: 0.25rem; margin: 0; font-variant-numeric: tabular-nums; }
dl:empty { display: none; }
dl > div { display: flex; justify-content: space-between; gap: 1rem; }
dt, dd { margin: 0; color: inherit; font: inherit; }
dt { overflow-wrap: anywhere; }
.size { white-space: nowrap; }
#ordered { padding-bottom: 1rem; border-bottom: 2px dashed var(--border); color: var(--muted-foreground); }
.total { margin-top: 0.25rem; font: 700 1.5rem var(--font-heading); }

.total-bar {
  position: sticky;
  bottom: 0.75rem;
  justify-content: space-between;
  width: 100%;
  margin-top: 1rem;
  padding: 0.75rem 1.25rem;
  box-shadow: 0 4px 16px rgb(0 0 0 / 30%);
}

@media (width >= 60rem) {
  .total-bar { display: none; }
  aside { position: sticky; top: 1rem; max-height: calc(100dvh - 2rem); overflow-y: auto; }
}
