.posted { gap: 0.2rem; font-size: 0.8rem; line-height: 1.45; }
.posted h2 { font-size: 1rem; }
ol { margin: 0; padding: 0; counter-reset: place; }
li { display: flex; flex-wrap: wrap; gap: 0 0.3rem; margin: 0; counter-increment: place; white-space: nowrap; }
li::before { content: counter(place); color: var(--pencil); }
.limit { margin-left: auto; }
.cut { color: var(--red-ink); }
.cut .street { text-decoration: line-through; }
p { margin: auto 0 0; font-size: 0.72rem; line-height: 1.25; color: var(--pencil); }

@media (max-width: 44rem) {
  .posted { font-size: 0.72rem; }
}
