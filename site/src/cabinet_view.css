.grain { fill: none; stroke: #1c0e06; stroke-width: 1.2; opacity: 0.28; }
.edging { fill: none; stroke: var(--old-brass); stroke-width: 3; }
.tray { fill: #0d1f25; stroke: var(--old-brass); stroke-width: 2.5; }
.tube { fill: none; stroke: #bfeaff; stroke-width: 42; opacity: 0.1; }
.glint { stroke: #fff; stroke-width: 3; opacity: 0.2; }
.collar { fill: var(--old-brass); stroke: #4d3714; }
.engraving { fill: var(--brass); font: italic 20px var(--font-heading); }
