polyline { fill: none; stroke-linecap: round; stroke-linejoin: round; }
.relaxed { stroke: #cfeef0; stroke-width: 1.6; stroke-dasharray: 0.1 7; opacity: 0.45; }
.shadow { stroke: #02090d; stroke-width: 7; opacity: 0.22; }
.wire { stroke: #c8922f; stroke-width: 5.5; }
.shine { stroke: #ffeab0; stroke-width: 1.7; }
.spring { stroke: #9db4b8; stroke-width: 2; }
.rod { stroke: #5c787e; stroke-width: 5; }
.foot { fill: #486268; }
.knob circle { fill: #12292f; stroke: #9db4b8; stroke-width: 2.5; }
.knob path { fill: #d7e6e8; }
.knob:focus { outline: none; }
.knob:is(:hover, :focus-visible) circle { stroke: var(--brass); stroke-width: 5; }
.pinch { fill: #fff2; stroke: #fff9; stroke-width: 2; }
.pinch.closed { fill: #fff6; stroke: #fff; stroke-width: 3; }

.cue path { fill: none; stroke: #fff3; stroke-width: 4; stroke-linecap: round; }
.cue text { fill: #ffe27a; font: italic 22px var(--font-heading); opacity: 0; }
.cue path, .cue text { transition: stroke 0.3s, opacity 0.3s; }
.cue.lit path { stroke: #ffe27a; transition: none; }
.cue.lit text { opacity: 1; transition: none; }
