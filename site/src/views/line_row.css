.line {
  display: grid;
  grid-template:
    "picture title   stepper cost"
    "picture details details details" / auto minmax(0, 1fr) auto auto;
  gap: 0.25rem 1rem;
  align-items: center;
  margin: 0;
  padding: 1rem 1.25rem;
}

.line + .line { border-top: 1px solid var(--border); }

.picture {
  grid-area: picture;
  align-self: start;
  display: grid;
  place-items: center;
  width: 2em;
  height: 2em;
  border-radius: 30%;
  background: var(--well);
  font-size: 1.5rem;
}

.title { grid-area: title; display: flex; flex-wrap: wrap; gap: 0.125rem 0.625rem; align-items: center; }
h3 { margin: 0; font: 600 1.0625rem var(--font-sans); overflow-wrap: anywhere; }
.pack, .reason { color: var(--muted-foreground); }
.cost { grid-area: cost; min-width: 4rem; font-size: 1.0625rem; text-align: end; }
.details { grid-area: details; display: grid; gap: 0.5rem; }
.reason, .caution, .assumed { margin: 0; }
.caution, .assumed { padding: 0.4rem 0.75rem; border-radius: 8px; background: var(--warning-soft); color: var(--warning); }
select.pack { width: auto; max-width: 100%; min-height: 1.75rem; padding-block: 0; border-color: var(--border); }
.supply { display: grid; grid-template-columns: 12rem 1fr; gap: 0.25rem 0.75rem; align-items: center; }
.link { justify-self: start; }
.stock { display: inline-flex; gap: 0.35rem; align-items: center; font-size: 0.875rem; }

.stepper {
  grid-area: stepper;
  justify-self: start;
  display: flex;
  align-items: center;
  border-radius: 99px;
  background: var(--well);
}

.stepper button { border-radius: 99px; }
.packs { min-width: 1.5rem; font-weight: 700; text-align: center; }
.idle .packs { color: var(--muted-foreground); font-weight: 400; }

@media (width < 40rem) {
  .line {
    grid-template:
      "picture title   title"
      "details details details"
      "stepper stepper cost" / auto minmax(0, 1fr) auto;
    gap: 0.5rem 0.75rem;
    padding: 1rem;
  }

  .supply { grid-template-columns: 1fr; }
}
