.chart { position: relative; padding: 0.5rem 0.9rem 0.2rem 3.2rem; font-size: 0.75rem; --green-band: #7fbf8e55; --red-band: #a8321f1c; --faint-line: #23306b50; }
.plot { position: relative; height: var(--plot-height, clamp(4.5rem, 100dvh - 42rem, 10rem)); }
svg { display: block; width: 100%; height: 100%; }
svg * { vector-effect: non-scaling-stroke; }

.in-tune { fill: var(--green-band); }
.outage { fill: var(--red-band); }
.rule { stroke: #6b5a4430; }
.piano { stroke: var(--green-ink); }
.first-cut { stroke: var(--red-ink); stroke-dasharray: 3 4; }
.trace { fill: none; stroke: #23306b; stroke-width: 2; stroke-linejoin: round; }
.faint-trace { fill: none; stroke: var(--faint-line); stroke-width: 2; stroke-linejoin: round; }

.level, .hour, .pen, .withheld, li { position: absolute; white-space: nowrap; }
.level { right: calc(100% + 0.4rem); translate: 0 -50%; color: var(--pencil); }
.hour { top: -0.2rem; padding-left: 0.2rem; color: var(--pencil); }
.pen { top: 0; bottom: 0; border-left: 2px solid var(--ink); }
.withheld { left: 50%; top: 18%; translate: -50% 0; margin: 0; color: var(--pencil); font: italic 0.9rem var(--font-heading); }

.diary { position: relative; height: 1.7rem; margin: 0; padding: 0; list-style: none; }
li { margin: 0; padding-top: 0.1rem; border-top: 0.35rem solid #c79a45; }
li.current { border-color: var(--red-ink); color: var(--red-ink); }

.key { position: relative; display: flex; flex-wrap: wrap; justify-content: end; gap: 0 1.2em; margin: 0; color: var(--pencil); line-height: 1.3; }
.key :global(span) { display: flex; align-items: center; gap: 0.4em; }
.key :global(span)::before { content: ""; width: 1.6em; height: 0.9em; }
.key .green-band::before { background: var(--green-band); }
.key .red-band::before { background: var(--red-band); }
.key .faint-line::before { max-height: 2px; background: var(--faint-line); }
.key .dashed-line::before { height: 0; border-top: 1px dashed var(--red-ink); }

@media (max-width: 70rem) {
  .diary { height: 2.6rem; }
  .notice { display: block; }
}

@media (max-width: 44rem) {
  .chart { position: relative; padding-left: var(--narrow-margin, 2.4rem); font-size: 0.65rem; }
  .plot { height: var(--plot-height, 3.5rem); }
  .diary { height: 1.4rem; }
  .notice { display: none; }
}
