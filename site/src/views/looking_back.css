.looking-back { gap: 0.3rem; padding-block: 0.5rem; }
.looking-back > header { flex-wrap: wrap; gap: 0.4rem 0.8rem; }
.moment { min-width: 3.7em; margin: 0; color: var(--lamp); font-size: 1.4rem; }
.hint { display: flex; align-items: center; gap: 0.4rem; margin: 0; color: var(--faint); font-size: 0.8rem; }
.actions { display: flex; flex-wrap: wrap; align-items: center; gap: 0.4rem; margin-left: auto; }
.actions > :global(kbd) { margin-right: 0.8rem; }
.listen { min-width: 10.5rem; }

/* No column's width depends on its figure, so nothing shifts during a drag. */
.figures { display: grid; grid-template-columns: 5fr 5fr 3fr 3fr 4fr 3fr 7fr 3fr 6fr 3fr; gap: 0.3rem 0.5rem; margin: 0; }
.figures > div { min-width: 0; line-height: 1.3; }
dt, .note { color: var(--faint); font-size: 0.8rem; font-weight: 400; }
dd { margin: 0; font-weight: 700; }

@media (max-width: 70rem) {
  .figures { grid-template-columns: 4fr 5fr 3fr 5fr 3fr; }
}

@media (max-width: 44rem) {
  .figures { grid-template-columns: 3fr 2fr; }
  header :global(kbd) { display: none; }
  .actions, .actions button { flex: auto; }
}
