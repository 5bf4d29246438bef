.welcome { display: grid; grid-template-columns: repeat(auto-fit, minmax(min(24rem, 100%), 1fr)); gap: var(--gutter); }
.welcome .panel { gap: 0.7rem; padding: 1.2rem 1.4rem; }
.welcome h2 { font-size: 1.6rem; }
p { margin: 0; font-size: 1rem; line-height: 1.5; }

.samples, .begin { display: flex; flex-wrap: wrap; align-items: center; gap: 0.5rem; margin-top: auto; }
.samples span { display: flex; align-items: center; gap: 0.4rem; margin-right: 0.3rem; font: italic 1.05rem var(--font-heading); }
.samples button[aria-pressed=true] { background: var(--red-ink); }
.begin button { height: 2.9rem; padding-inline: 1.1rem; font-size: 1rem; }
.begin small, .evening span { color: var(--faint); }

.evenings { display: grid; grid-template-columns: repeat(3, 1fr); gap: var(--gutter); }
.evening { display: flex; flex-direction: column; align-items: start; justify-content: start; gap: 0.1rem; padding: 0.6rem 0.8rem; border: 2px solid var(--edge); border-radius: var(--radius); text-align: left; }
.evening:hover { border-color: var(--faint); }
.evening[aria-pressed=true] { border-color: var(--brass); background: #e9b9491a; }
.evening b { font: 700 1.15rem var(--font-heading); }
.best { color: var(--lamp); }
.advice { min-height: 3rem; }

@media (max-width: 44rem) {
  .welcome .panel { padding: 0.8rem; }
  .welcome h2 { font-size: 1.25rem; }
  p { font-size: 0.9rem; }
  .begin button { flex: auto; padding-inline: 0.6rem; font-size: 0.9rem; }
  .samples span { width: 100%; }
  .samples button, .evening { padding-inline: 0.5rem; font-size: 0.8rem; }
  .evening b { font-size: 1rem; }
}
