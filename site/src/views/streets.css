.poles { stroke: #0e1820; stroke-width: 2; }
.wire { fill: none; stroke: #e9b94999; }
.street:not(.lit) .wire { stroke: var(--alarm); stroke-dasharray: 2 5; }
.street:not(.lit) .name { fill: var(--alarm); }

.roof { fill: #272438; }
.wall { filter: brightness(0.35); transition: filter 0.3s; }
.window { fill: #0c101c; }
.lit .wall { filter: brightness(0.85); }
.lit .window { fill: var(--lamp); filter: drop-shadow(0 0 4px #ffb83e); }

.bubble > path, .saw .spindle { fill: var(--cream); stroke: none; }
.bubble text { fill: var(--ink); font: 700 14px var(--font-sans); }
.kettle { fill: var(--red-ink); stroke: var(--red-ink); stroke-width: 2; stroke-linejoin: round; stroke-linecap: round; }
.saw { fill: #47566b; stroke: #47566b; stroke-width: 4; stroke-dasharray: 2 1.93; animation: spin 1s linear infinite; }

@keyframes spin { to { rotate: 1turn; } }
