.controls { display: grid; grid-template-columns: 1.5fr 1fr 1fr; gap: var(--gutter); }
.gate { --accent: var(--water); }
.diesel { --accent: var(--brass); }
.heaters { --accent: #f0a48c; }

h2 :global(svg) { color: var(--accent); }
.state { margin: 0; font-size: 0.8rem; color: var(--faint); }
.state.trouble { color: var(--alarm); font-weight: 600; }

.lever, .winch { height: 3rem; }
.lever { width: 100%; }
.lever.thrown { background: var(--accent); border-color: var(--accent); color: var(--ink); }

.winch { display: flex; align-items: center; gap: 0.5rem; }
.winch button { flex: none; width: 2.5rem; height: 2.5rem; border-radius: 50%; }

/* The handle shows where the gate has been set, and the water behind it how far it has got. */
input {
  appearance: none;
  flex: 1;
  min-width: 0;
  height: 2.75rem;
  cursor: grab;
  touch-action: pan-y pinch-zoom;
  background: linear-gradient(90deg, var(--water) var(--opened), var(--well) 0) center / 100% 0.9rem no-repeat;
}

/* This is the part that would follow a finger from the moment it landed. See GateSlider. */
input::-webkit-slider-container { pointer-events: none; }
input::-webkit-slider-runnable-track { height: auto; background: none; }
input::-moz-range-track, input::-moz-range-progress { background: none; }
input::-webkit-slider-thumb {
  appearance: none;
  margin: 0;
  border: 0;
  width: 1.1rem;
  height: 2.5rem;
  border-radius: 0.35rem;
  background: linear-gradient(90deg, #b98a35, #ffe3a0 45%, #b98a35);
  box-shadow: 0 2px 5px #0009;
}
input::-moz-range-thumb { width: 1.1rem; height: 2.5rem; border: 0; border-radius: 0.35rem; background: var(--brass); }

.reserve { display: flex; align-items: center; gap: 0.5rem; margin-top: auto; font-size: 0.8rem; white-space: nowrap; }
.level { flex: 1; height: 0.4rem; border-radius: 1rem; background: var(--well); overflow: hidden; }
.level div { height: 100%; background: var(--accent); }
.low .level div { background: var(--alarm); }

@media (max-width: 44rem) {
  .controls { grid-template-columns: 1fr 1fr; }
  .gate { grid-column: 1 / -1; }
  .gate .state:not(.trouble) { display: none; }
  .lever, .winch { height: 2.5rem; }
}
