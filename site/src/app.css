.page { max-width: 76rem; margin: auto; padding: 1.5rem clamp(0.75rem, 3vw, 2rem) 4rem; }
header { display: flex; flex-wrap: wrap; gap: 0.75rem 1rem; align-items: center; margin-bottom: 1.25rem; }
hgroup { flex: 1 1 14rem; }
h1 { margin: 0; font-size: 1.625rem; }
header p { margin: 0; color: var(--muted-foreground); }

.logo {
  display: grid;
  place-items: center;
  width: 2em;
  height: 2em;
  border-radius: 30%;
  background: var(--primary);
  color: var(--primary-foreground);
  font-size: 1.625rem;
}

main, .order { display: grid; grid-template-columns: minmax(0, 1fr); gap: 1.75rem; align-items: start; }

@media (width < 40rem) {
  #source { flex: 1 1 8rem; font-size: 0.875rem; }
}

@media (width >= 60rem) {
  .order { grid-template-columns: minmax(0, 1fr) 23rem; }
}
