.posted { gap: 0.2rem; font-size: 0.8rem; line-height: 1.45; }
.posted h2 { font-size: 1rem; }
ol { display: grid; gap: 1px; margin: 0; padding: 0; counter-reset: place; }

/* A row is the same size with a button as without, so nothing shifts when one appears. */
li {
  display: grid;
  grid-template: "place street button limit" 1.25rem / auto 1fr auto auto;
  align-items: center;
  column-gap: 0.2rem;
  margin: 0;
  counter-increment: place;
  white-space: nowrap;
}
li::before { grid-area: place; content: counter(place); color: var(--pencil); }
.street { grid-area: street; overflow: hidden; text-overflow: ellipsis; }
.limit { grid-area: limit; }
b { grid-area: off; display: none; }
.cut { color: var(--red-ink); }
.cut .street { text-decoration: line-through; }
p { margin: auto 0 0; font-size: 0.72rem; line-height: 1.25; color: var(--pencil); }

button {
  grid-area: button;
  align-self: stretch;
  min-height: 0;
  padding: 0 0.2rem;
  border: 1px solid var(--green-ink);
  border-radius: 0.25rem;
  background: var(--green-ink);
  color: var(--cream);
  font-size: 0.72rem;
  line-height: 1.15;
  text-align: center;
  touch-action: manipulation;
}
button:focus-visible { outline-color: var(--ink); }
button:disabled { border-color: var(--pencil); background: none; color: var(--pencil); opacity: 0.6; }

/* Here the notice is below the controls, and has room for buttons that suit a finger. */
@media (max-width: 70rem) {
  ol { gap: 0.2rem; }
  li {
    grid-template:
      "place street street button" 1.375rem
      ".     limit  off    button" 1.375rem
      / auto auto 1fr minmax(2.75rem, 33%);
  }
  li::before, .street { align-self: end; }
  .limit, b { display: block; align-self: start; }
  button { font-size: inherit; white-space: normal; }
}

@media (max-width: 44rem) {
  .posted { padding-inline: 0.35rem; font-size: 0.72rem; }
}
