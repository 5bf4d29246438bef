.water { fill: #4d9cc0; }
.pipe { fill: none; stroke: #101c28; stroke-width: 11; }
.flowing { fill: none; stroke: var(--water); stroke-dasharray: 9 3; }
.stream { stroke: #4d9cc0; stroke-width: 2; }
.sluice { fill: var(--brass); stroke: var(--brass); stroke-width: 2; stroke-linecap: round; }
.wheel { fill: none; stroke: #4a2f22; stroke-width: 2.5; }

.smoke { fill: #9aa3b5; }
.smoke.sooty { fill: #05070c; }
.smoke circle { transform-box: fill-box; transform-origin: center; opacity: 0; animation: rise 2.4s ease-out infinite; }
.smoke circle:nth-child(2) { animation-delay: 0.6s; }
.smoke circle:nth-child(3) { animation-delay: 1.2s; }
.smoke circle:nth-child(4) { animation-delay: 1.8s; }

@keyframes rise {
  from { opacity: 0.9; scale: 0.4; }
  to { opacity: 0; scale: 2.2; translate: 18px -42px; }
}
