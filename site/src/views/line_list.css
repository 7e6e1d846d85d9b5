.groups { display: grid; gap: 2rem; min-width: 0; }
h2 { margin: 0 0 0.75rem; }
ul { margin: 0; padding: 0; list-style: none; }

.line {
  display: grid;
  grid-template:
    "picture title   stepper cost"
    "picture details details details" / auto minmax(0, 1fr) auto auto;
  gap: 0.25rem 1rem;
  align-items: center;
  margin: 0;
  padding: 1rem 1.25rem;
}

.line + .line { border-top: 1px solid var(--border); }

.picture {
  grid-area: picture;
  align-self: start;
  display: grid;
  place-items: center;
  width: 2em;
  height: 2em;
  border-radius: 30%;
  background: var(--paper);
  font-size: 1.5rem;
}

.title { grid-area: title; display: flex; flex-wrap: wrap; gap: 0.125rem 0.625rem; align-items: center; }
h3 { margin: 0; font: 600 1.0625rem var(--font-sans); overflow-wrap: anywhere; }
.pack, .reason { color: var(--muted-foreground); }
.cost { grid-area: cost; min-width: 4rem; font-size: 1.0625rem; text-align: end; }
.details { grid-area: details; display: grid; gap: 0.5rem; }
.reason { margin: 0; }

@media (width < 40rem) {
  .line {
    grid-template:
      "picture title   title"
      "details details details"
      "stepper stepper cost" / auto minmax(0, 1fr) auto;
    gap: 0.5rem 0.75rem;
    padding: 1rem;
  }
}
