polyline { fill: none; stroke-linecap: round; stroke-linejoin: round; }
.relaxed { stroke: #cfeef0; stroke-width: 1.6; stroke-dasharray: 0.1 7; opacity: 0.45; }
.shadow { stroke: #02090d; stroke-width: 7; opacity: 0.22; }
.wire { stroke: #c8922f; stroke-width: 5.5; }
.shine { stroke: #ffeab0; stroke-width: 1.7; }
.spring { stroke: #9db4b8; stroke-width: 2; }
.rod { stroke: #5c787e; stroke-width: 5; }
.foot { fill: #486268; }
.knob circle { fill: #12292f; stroke: #9db4b8; stroke-width: 2.5; }
.knob path { fill: #d7e6e8; }
.knob:focus { outline: none; }
.knob:is(:hover, :focus-visible) circle { stroke: var(--brass); stroke-width: 5; }
.pinch { fill: #fff2; stroke: #fff9; stroke-width: 2; }
.pinch.closed { fill: #fff6; stroke: #fff; stroke-width: 3; }

.cue path { fill: none; stroke: #fff3; stroke-width: 4; stroke-linecap: round; }
.cue text { fill: #ffe27a; font: italic 22px var(--font-heading); opacity: 0; }
.cue path, .cue text { transition: stroke 0.3s, opacity 0.3s; }
.cue.lit path { stroke: #ffe27a; transition: none; }
.cue.lit text { opacity: 1; transition: none; }

.reach { transition: transform 0.25s linear; }
.reach path { stroke: #8fe3d6; stroke-dasharray: 10 8; opacity: 0.25; }
.reach text { fill: #8fc9c2; font: italic 18px var(--font-heading); text-anchor: middle; }

.bracket { fill: none; stroke: #c8922f; stroke-width: 4.5; stroke-linecap: round; }
.dome { stroke: #7d5a1c; stroke-width: 1.5; transform-origin: 0 -44px; }
.bell circle { fill: none; stroke: #ffe27a; stroke-width: 2; opacity: 0; transform-origin: 0 -18px; }
.ringing .dome { animation: swing 1.2s ease-out; }
.ringing circle { animation: peal 1.2s ease-out; }

@keyframes swing {
  10% { rotate: -24deg; }
  35% { rotate: 16deg; }
  60% { rotate: -9deg; }
  82% { rotate: 4deg; }
}

@keyframes peal {
  from { opacity: 1; }
  to { scale: 4; }
}
