svg { transition: filter 0.3s; }
.unlit svg { filter: brightness(0.28) saturate(0.4); }

.blackboard { fill: #f4f1e6; font: italic 18px var(--font-heading); }
.blackboard rect { fill: #2c3f39; stroke: #7a4e30; stroke-width: 5; }
.staff { stroke: #ffffff2a; }
.sung, .unknown { fill: var(--lamp); }

figcaption {
  position: absolute;
  inset: auto 0 0;
  padding: 0.45rem;
  background: #2b1a12;
  color: var(--cream);
  font: italic 1.05rem var(--font-heading);
  text-align: center;
}

@media (max-width: 70rem) {
  figcaption { padding: 0.25rem; font-size: 0.9rem; }
}
