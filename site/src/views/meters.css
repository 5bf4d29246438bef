.meters { gap: 0.35rem; justify-content: space-between; }
.dial { width: 100%; max-height: 7rem; border-radius: 0.4rem; background: var(--cream); box-shadow: inset 0 2px 8px #0005; }
.dial text { fill: var(--ink); font-size: 11px; text-anchor: middle; }
.dial .figure { font-size: 17px; font-weight: 700; }
.tick { stroke: var(--ink); }
.cuts, .sweet { fill: none; stroke-width: 10; }
.cuts { stroke: #e59a86; }
.sweet { stroke: #7fbf8e; }
.needle { fill: var(--red-ink); }

dl { display: flex; justify-content: space-between; margin: 0; font-size: 0.8rem; }
dl div { display: flex; flex-wrap: wrap; gap: 0 0.3rem; }
dt { color: var(--faint); font-size: inherit; }
dd { margin: 0; font-weight: 700; }

.motto { margin: auto 0; color: var(--ink); font: italic 1rem / 1.5 var(--font-heading); text-align: center; }
.motto span { display: inline-block; }

@media (max-width: 44rem) {
  dl { justify-content: space-around; }
  dl div { flex-direction: column; }
}
