.supply { --color: #4aa3c7; }
.demand { --color: #7a2a12; }
.diesel-on { --color: #55504a; }
.heaters-postponed { --color: #b0589c; }

.power { position: relative; height: 4.75rem; margin-block: 0.7rem 0.45rem; }
svg { display: block; width: 100%; height: 100%; overflow: visible; }
svg * { vector-effect: non-scaling-stroke; }
.rule { stroke: #6b5a4430; }
polyline { fill: none; stroke: var(--color); stroke-linejoin: round; }
polyline.supply { stroke-width: 3.5; }
polyline.demand { stroke-width: 1.5; }
.scale { position: absolute; right: calc(100% + 0.3rem); translate: 0 50%; color: var(--pencil); white-space: nowrap; }

ol { margin: 0; padding: 0; list-style: none; }
li { margin: 0; }
.lane { position: relative; height: 0.45rem; margin-bottom: 0.15rem; background: #6b5a4414; }
.lane li { position: absolute; height: 100%; min-width: 2px; background: var(--color); }

/* There's a column for each minute. A label takes --room of them, and drops a row if it has to. */
.unannounced { --room: 8; display: grid; grid-template-columns: repeat(60, minmax(0, 1fr)); grid-auto-flow: dense; line-height: 1.3; }
.unannounced li {
  --first: min(var(--minute), 60 - var(--room));
  --indent: calc((var(--minute) - var(--first)) / var(--room) * 100%);
  --color: #c79a45;
  position: relative;
  display: flex;
  grid-column: calc(var(--first) + 1) / span var(--room);
  padding-block: 0.45rem 0.1rem;
  white-space: nowrap;
}
.unannounced li.current { --color: var(--red-ink); color: var(--red-ink); }
.unannounced li::before { content: ""; flex: 0 1 var(--indent); }
.unannounced li::after {
  content: "";
  position: absolute;
  top: 0;
  left: var(--indent);
  width: calc(var(--seconds) / 60 / var(--room) * 100%);
  height: 0.35rem;
  background: repeating-linear-gradient(135deg, var(--color) 0 4px, transparent 0 6px);
}

.swatch::before { background: var(--color); }
.swatch.supply::before { max-height: 3.5px; }
.swatch.demand::before { max-height: 1.5px; }

@media (max-width: 70rem) {
  .unannounced { --room: 13; }
}

@media (max-width: 44rem) {
  .unannounced { --room: 26; }
}
