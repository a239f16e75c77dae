// The parts that never move.
import ./cabinet { drain, floor_at, gate, height, lift_bend, spout, width }

const tube = "M {gate.x} {gate.y - 20.0} V {spout.y + lift_bend}"
  + " A {lift_bend} {lift_bend} 0 0 1 {spout.x} {spout.y}"

const floor = "M 0 {floor_at(0.0)} L {drain.x} {drain.y} L {width} {floor_at(width)}"

const tray = "M {drain.x + 21.0} {drain.y - 3.0} V {gate.y - 21.0} a 21 21 0 0 1 -21 21"
  + " H {gate.x} a 21 21 0 0 1 -21 -21 V {floor_at(gate.x) - 3.0} h 42 V {gate.y - 42.0}"
  + " H {drain.x - 21.0} V {drain.y - 3.0}"

// What's behind the wire.
pub view Backboard() {
  <defs>
    <radialGradient id="lamplight" cx="0.56" cy="0.38" r="0.75">
      <stop offset="0" stop-color="#23555c"/>
      <stop offset="0.55" stop-color="#14353d"/>
      <stop offset="1" stop-color="#0a1c23"/>
    </radialGradient>
    <pattern id="peg-holes" width="40" height="40" patternUnits="userSpaceOnUse">
      <circle cx="20" cy="21" r="2" fill="#fff" opacity="0.06"/>
      <circle cx="20" cy="20" r="2" fill="#04121a" opacity="0.5"/>
    </pattern>
  </defs>
  <rect width={width} height={height} fill="url(#lamplight)"/>
  <rect width={width} height={height} fill="url(#peg-holes)"/>
}

pub view Plinth() {
  <defs>
    <linearGradient id="walnut" x2="0" y2="1">
      <stop offset="0" stop-color="#7a4c2c"/>
      <stop offset="0.4" stop-color="#57331d"/>
      <stop offset="1" stop-color="#2f1a0f"/>
    </linearGradient>
  </defs>
  <path d="{floor} V {height} H 0 Z" fill="url(#walnut)"/>
  for line in 0..6 {
    <path
      class="grain"
      d="M 0 {658 + line * 13} q {200 + line * 50} {9 - line * 3} 700 0 t 740 -12"
    />
  }
  <path class="edging" d={floor}/>
  <path class="tray" d={tray}/>
}

pub view TrayHint() {
  <text class="engraving" x={drain.x + 40.0} y={gate.y - 14.0}>
    "← Drag a marble out of the tray, and drop it anywhere"
  </text>
}

// The lift is a glass tube, so it's drawn over the marbles.
pub view Lift() {
  <path class="tube" d={tube}/>
  <path class="glint" d="M {gate.x - 13.0} {spout.y + lift_bend} V {floor_at(gate.x)}"/>
  for y in [220, 420, 624] {
    <rect class="collar" x={gate.x - 24.0} y={y} width="48" height="11" rx="3"/>
  }
  <rect class="collar" x={spout.x - 6.0} y={spout.y - 24.0} width="10" height="48" rx="3"/>
}
