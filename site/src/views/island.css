svg { fill: #c9d3de; font: italic 12px var(--font-heading); text-anchor: middle; }

@media (max-width: 70rem) {
  svg { font-size: 16px; }
}

figcaption {
  position: absolute;
  top: 0.5rem;
  right: 0.5rem;
  padding: 0.15rem 0.7rem;
  border-radius: 1rem;
  background: #0f1626aa;
  color: var(--cream);
  font-size: 0.8rem;
}
