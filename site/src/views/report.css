.report { display: grid; grid-template-columns: minmax(0, 1fr); gap: var(--gutter); --plot-height: 6.5rem; --narrow-margin: 2.9rem; }
.report > header { display: flex; flex-wrap: wrap; align-items: center; gap: 0.4rem 0.8rem; }
.headline { display: flex; align-items: center; gap: 0.8rem; font-size: 1.6rem; }
h2 { margin: 0; font-size: inherit; outline: none; }
.onward { display: flex; flex-wrap: wrap; justify-content: end; gap: var(--gutter); margin-left: auto; }

.findings { display: grid; grid-template-columns: repeat(auto-fit, minmax(14rem, 1fr)); gap: var(--gutter); }
h3 { margin: 0; font-size: 1.25rem; }
p, ul, li { margin: 0; color: var(--faint); }
ul { columns: 10.5rem; padding: 0; font-size: 0.8rem; list-style: none; }
.clock { display: flex; align-items: center; gap: 0.8rem; }
.clock svg { flex: none; width: 4.3rem; }

footer { margin-top: auto; font-size: 0.85rem; color: var(--faint); }
.met { border-color: var(--brass); }
.met footer { color: var(--lamp); font-weight: 700; }
