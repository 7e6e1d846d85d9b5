.groups { display: grid; gap: 2rem; min-width: 0; }
header { display: flex; flex-wrap: wrap; gap: 0.25rem 1rem; align-items: baseline; margin-bottom: 0.75rem; }
h2 { flex: auto; margin: 0; }
ul { margin: 0; padding: 0; list-style: none; }
