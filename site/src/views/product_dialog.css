.fields { display: grid; grid-template-columns: repeat(auto-fit, minmax(min(18rem, 100%), 1fr)); gap: 1rem 1.5rem; align-items: start; }
.left { display: grid; gap: 0.5rem; }
.row { --gap: 0.25rem; }
small { color: var(--muted-foreground); }
.recent { display: flex; flex-wrap: wrap; gap: 0.25rem; margin: 0; padding: 0; list-style: none; }
.recent li { margin: 0; padding: 0.15rem 0.6rem; border-radius: 99px; background: var(--well); font-size: 0.8125rem; }
