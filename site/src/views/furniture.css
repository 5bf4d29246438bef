text { font-family: var(--font-heading); font-style: italic; }
.humming { animation: shiver 0.14s linear infinite alternate; }
.hum { fill: none; stroke: #4d8a7a; stroke-width: 2.5; stroke-linecap: round; }
.pianist { transform-origin: 404px 260px; }
.pianist.playing { animation: sway 2s ease-in-out infinite alternate; }

@keyframes shiver { to { translate: 0.6px 0; } }
@keyframes sway { from { rotate: -2.5deg; } to { rotate: 2.5deg; } }
