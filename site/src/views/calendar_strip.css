.planner { display: grid; grid-template-columns: 100%; gap: 0.75rem; padding: 1.25rem 1.5rem; }
header { display: flex; flex-wrap: wrap; gap: 0.5rem; align-items: center; }
h2 { flex: 1 1 24rem; margin: 0; font-size: clamp(1.375rem, 3vw, 2rem); }
h2 em { color: var(--delivery); white-space: nowrap; }
p { margin: 0; color: var(--muted-foreground); }
#span { margin-inline-end: auto; padding-inline-end: 0.5rem; }
.hint { font-size: 0.875rem; }

/* The strip has 70 days, as rules/horizon.stet says. */
.strip { container-type: inline-size; --day: calc(100cqw / 70); --handle: 2.5rem; }

/* rules/pins.stet gives a picture --width days, in one of three lanes. An emoji is about 1.25em wide. */
.pins {
  --lane: 1.25em;
  --foot: 0.5em;
  --count: 1.5rem;
  position: relative;
  height: calc(var(--foot) + 3 * var(--lane) + var(--count));
  font-size: min(clamp(0.875rem, 2cqw, 1.25rem), var(--width) * var(--day) / 1.35);
}

.pin {
  position: absolute;
  bottom: 0;
  display: flex;
  flex-direction: column;
  align-items: center;
  width: var(--day);
  line-height: var(--lane);
  cursor: default;
  transition: filter 150ms, opacity 150ms;
}

.pin::after, .stem { content: ""; width: 1px; height: var(--foot); background: var(--muted-foreground); }
.pin span, .stem { height: var(--lane); }
.pin.later { filter: grayscale(1); opacity: 0.55; }

.more {
  position: absolute;
  bottom: calc(var(--foot) + var(--lanes) * var(--lane) + 2px);
  display: flex;
  justify-content: center;
  width: var(--day);
}

.count {
  flex: none;
  width: auto;
  min-width: 1.5rem;
  max-width: calc(2 * var(--width) * var(--day));
  height: var(--count);
  padding: 0 2px;
  border-radius: 8px;
  background: var(--well);
  font-size: 0.6875rem;
  font-weight: 600;
  text-align: center;
}

.title { margin-bottom: 0.5rem; font-size: 0.875rem; font-weight: 600; }
.names { display: grid; gap: 0.25rem; margin: 0; padding: 0; color: var(--foreground); font-size: 0.875rem; }
.names li { display: flex; gap: 0.5rem; margin: 0; }
.name { flex: 1; min-width: 0; overflow-wrap: anywhere; }
.when { color: var(--muted-foreground); white-space: nowrap; }

/* The dates have a row of their own, along the top, and the van drives below it. */
.track { position: relative; --dates: 1.25rem; --height: calc(var(--dates) + 3rem); }
.days { display: flex; overflow: hidden; border-radius: 10px; background: var(--well); }

.day {
  flex: 1 1 0;
  min-width: 0;
  height: var(--height);
  color: var(--muted-foreground);
  font-size: 0.625rem;
  line-height: var(--dates);
  text-align: center;
}

.day:nth-child(7n + 8) { box-shadow: inset 2px 0 var(--card); }
.day.covered { background: var(--primary); color: var(--primary-foreground); }
.day.away { background: light-dark(#c9dff3, #33506b); color: var(--foreground); }
.day.delivery { background: var(--delivery); color: var(--card); font-weight: 700; }
.day.past { opacity: 0.35; }

/* The margins put the middle of the slider's thumb on the middle of each day. */
.slider { position: absolute; inset: 0; margin: 0 calc((var(--day) - var(--handle)) / 2); }

input {
  width: 100%;
  height: 100%;
  margin: 0;
  padding: 0;
  border: 0;
  appearance: none;
  opacity: 0;
  cursor: ew-resize;
  touch-action: pan-y;
}

input::-webkit-slider-thumb { appearance: none; width: var(--handle); height: var(--height); }
input::-moz-range-thumb { width: var(--handle); height: var(--height); border: 0; }

.handle {
  position: absolute;
  inset-block: var(--dates) -0.3rem;
  display: grid;
  place-items: center;
  width: 2rem;
  margin-left: calc(var(--day) / 2 - 1rem);
  border: 2px solid var(--card);
  border-radius: 12px;
  background: var(--delivery);
  box-shadow: 0 2px 6px rgb(0 0 0 / 25%);
  color: var(--card);
  font-size: 1.125rem;
  pointer-events: none;
  transform-origin: top;
}

input:active + .handle { scale: 1.1; }
input:focus-visible + .handle { outline: 2px solid var(--ring); outline-offset: 1px; }

.weeks { display: grid; grid-auto-flow: column; grid-auto-columns: minmax(0, 1fr); margin-top: 0.625rem; }
.earlier { display: grid; grid-template-columns: repeat(auto-fill, minmax(6rem, 1fr)); row-gap: 4px; }

.week {
  display: grid;
  justify-content: center;
  justify-items: center;
  gap: 0;
  width: auto;
  margin: 0 2px;
  padding: 0.3rem 0;
  border: 1px solid var(--border);
  border-radius: 8px;
  font-size: 0.8125rem;
  text-align: center;
}

.week:hover { border-color: var(--input); }
.week[aria-pressed="true"] { border-color: #5b93c4; background: var(--away); color: var(--foreground); }
.where { display: flex; gap: 0.25rem; align-items: center; }
.week[aria-pressed="false"] .where { color: var(--muted-foreground); }

@container (width < 60rem) {
  .track { --dates: 0rem; }
  .day { font-size: 0; }
}

@container (width < 38rem) {
  .week { margin: 0 1px; gap: 0.25rem; font-size: 0.6875rem; line-height: 1.2; }
  .week b { width: min-content; white-space: normal; }
  .where span { display: none; }
}

@media (width < 40rem) {
  .planner { padding: 1rem; }
}
