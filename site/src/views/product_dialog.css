.fields { display: grid; grid-template-columns: repeat(auto-fit, minmax(min(18rem, 100%), 1fr)); gap: 1rem 1.5rem; align-items: start; }
.left { display: grid; gap: 0.5rem; }
.row { --gap: 0.25rem; }
small { color: var(--muted-foreground); }
