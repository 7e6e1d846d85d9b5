section { display: grid; gap: 0.625rem; padding: 0.875rem; border-radius: 12px; background: var(--well); font-size: 0.875rem; }
label { font-size: inherit; font-weight: 600; }
p { margin: 0; }
.link { justify-self: start; font-size: inherit; }
form { display: grid; grid-template-columns: 1fr 1fr; gap: 0.5rem; }
form input { width: 100%; }
form button { grid-column: span 2; }

.question { grid-template-columns: auto minmax(0, 1fr) auto; align-items: start; padding: 0.75rem; border-radius: 8px; background: var(--card); }
.question p { grid-column: 1 / -1; overflow-wrap: anywhere; }
.question button { grid-column: auto; }

.meter { position: relative; height: 10px; overflow: hidden; border-radius: 5px; background: var(--accent); }
.meter i { position: absolute; inset-block: 0; }
.bought { background: var(--bought); }
.forward { background: var(--forward); }

@media (prefers-reduced-motion: no-preference) {
  .meter i { transition: width 200ms; }
}
