@import "stet/look";

@palette { color: #e9b949 }

/* Each view's own styles are in the .css file beside it. These are the ones that they share. */
:root {
  --night: #0f1626;
  --enamel: #1b2a3a;
  --well: #0b121d;
  --edge: #33475c;
  --cream: #f4ead2;
  --faint: #a9b7c6;
  --ink: #2b2118;
  --pencil: #6b5a44;
  --brass: #e9b949;
  --lamp: #ffd77a;
  --water: #6cc3e0;
  --alarm: #ff8f7a;
  --red-ink: #a8321f;
  --green-ink: #2f6b45;
  --gutter: 0.6rem;
  --radius: 0.5rem;
  --font-heading: "Iowan Old Style", Palatino, Georgia, "Liberation Serif", serif;
}

h1, h2, h3 { font-family: var(--font-heading); }
html, body, main { background: var(--night); color: var(--cream); font-variant-numeric: tabular-nums; }

main {
  display: flex;
  flex-direction: column;
  gap: var(--gutter);
  max-width: clamp(73rem, (100dvh - 24rem) * 3.9, 96rem);
  margin: 0 auto;
  padding: var(--gutter) 1rem;
  outline: none;
}

button:not(.primary, .ghost, .plain) { background: #2a3e53; border-color: #48617a; color: var(--cream); }
button:not(.primary, .ghost, .plain):hover:enabled { border-color: var(--cream); }
button.primary { background: var(--brass); color: var(--ink); font-weight: 700; }
kbd.shortcut kbd { min-width: 1.5em; padding: 0.1em 0.3em; border: 1px solid var(--edge); border-radius: 0.25rem; background: var(--well); color: var(--cream); font-size: 0.8rem; text-align: center; }
dialog { background: var(--enamel); }

/* The pause's buttons stay in sight below its sheet of keys. */
@media (max-height: 44rem) {
  dialog dl > div { padding-block: 0.1rem; }
}

.stage { display: grid; grid-template-columns: 760fr 480fr; gap: var(--gutter); }

/* In a short window the pictures give way, so that the controls stay in sight. */
@media (min-width: 70.01rem) {
  .stage { width: clamp(50rem, (100dvh - 24.5rem) * 3.9, 100%); margin-inline: auto; }
  .report-screen .stage { width: clamp(50rem, (100dvh - 35rem) * 3.9, 100%); }
}

.stage figure { position: relative; margin: 0; border-radius: var(--radius); overflow: hidden; }
.stage figure > svg { display: block; width: 100%; }
.stage figcaption { margin: 0; }

.desk { display: grid; grid-template-columns: 14rem 1fr 14rem; gap: var(--gutter); }

.panel {
  display: flex;
  flex-direction: column;
  gap: 0.5rem;
  min-width: 0;
  padding: 0.7rem 0.8rem;
  border: 1px solid var(--edge);
  border-radius: var(--radius);
  background: var(--enamel);
}
.panel > header { display: flex; align-items: center; gap: 0.4rem; white-space: nowrap; }
.panel > header strong { margin-left: auto; }
.panel h2 { display: flex; align-items: center; gap: 0.4rem; margin: 0; font-size: 1.1rem; }

.paper { border: 0; border-radius: 0.2rem; background: var(--cream); color: var(--ink); }

.towel {
  border-color: transparent;
  background:
    repeating-linear-gradient(0deg, #c8503c26 0 14px, transparent 0 28px),
    repeating-linear-gradient(90deg, #c8503c26 0 14px, transparent 0 28px),
    #eee3cf;
}

@media (max-width: 75rem) {
  .desk kbd { display: none; }
}

@media (max-width: 70rem) {
  .desk { grid-template-columns: repeat(2, minmax(0, 1fr)); }
  .desk .controls { grid-area: 1 / 1 / auto / -1; }
  .desk .meters { align-self: start; min-height: 11rem; }
}

@media (max-width: 44rem) {
  :root { --gutter: 0.4rem; }
  .stage { grid-template-columns: 1fr; }
  main:not(.welcome-screen, .report-screen) .hall > svg { height: 10rem; }
  main { padding-inline: var(--gutter); }
  .panel { gap: 0.25rem; padding: 0.4rem 0.6rem; }
}

@media (prefers-reduced-motion: reduce) {
  .stage * { animation: none !important; }
}
