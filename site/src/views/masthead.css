.masthead { display: flex; align-items: center; gap: 0.75rem; white-space: nowrap; }
h1 { margin: 0; font-size: 1.6rem; font-style: italic; color: var(--lamp); }
.when { margin: 0; color: var(--faint); }
time { color: var(--cream); font-weight: 700; }
.tools { display: flex; margin-left: auto; }

@media (max-width: 44rem) {
  .masthead { gap: 0.4rem; font-size: 0.8rem; }
  h1 { font-size: 1.15rem; }
  .when .badge { display: flex; width: fit-content; padding-block: 0; }
  .when { line-height: 1.2; }
}
