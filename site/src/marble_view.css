.scratch { fill: none; stroke: #1b252c; stroke-width: 0.06; opacity: 0.45; }
.trail { fill: none; stroke-linecap: round; stroke-linejoin: round; stroke-opacity: 0.08; }
