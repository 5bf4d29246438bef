.cloud { stroke: #f7c9b4; stroke-opacity: 0.1; stroke-width: 9; stroke-linecap: round; }
.waves { stroke: #34507a; stroke-width: 1.5; stroke-linecap: round; }
