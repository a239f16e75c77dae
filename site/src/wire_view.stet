// The wire, and the posts that it stands on.
import ./cabinet
import ./caption { Caption, highest_line }
import ./curve
import ./plane { Vector, xy }
import ./svg

// Marbles touch the line that's simulated, so the drawn wire lies just under that.
const half_thickness = 2.5
const spring_turns = 10

fn outline(nodes: [Vector]) -> Text {
  svg.points(List.filled_by(2 * (nodes.size - 3) + 1, i => {
    along = curve.start + F64(i) / 2.0
    curve.point(nodes, along) - curve.normal(nodes, along) * half_thickness
  }))
}

// A dotted line shows where the wire would lie if nothing were bending it.
pub view RelaxedShape(nodes: [Vector]) {
  <polyline class="relaxed" points={outline(nodes)}/>
}

pub view SpringWire(nodes: [Vector]) {
  live points = outline(nodes)

  <polyline class="shadow" points={@points} transform="translate(9 14)"/>
  <polyline class="wire" points={@points}/>
  <polyline class="shine" points={@points} transform="translate(-0.5 -1)"/>
}

fn zigzag(from: Vector, to: Vector) -> Text {
  svg.points(List.filled_by(spring_turns + 1, i => {
    sway = if i == 0 or i == spring_turns { 0.0 } else if i % 2 == 0 { 6.0 } else { -6.0 }
    from.mix(to, F64(i) / F64(spring_turns)) + xy(sway, 0.0)
  }))
}

// A post is a rod with a knob on it, and a short spring from there to the wire.
pub view Post(knob: Vector, top: Vector, ...g) {
  live floor = cabinet.floor_at(knob.x)

  <polyline class="spring" points={zigzag(knob - xy(0.0, 12.0), top + xy(0.0, 4.0))}/>
  <path class="shadow" d="M {svg.point(knob + xy(9.0, 14.0))} V {@floor}"/>
  <path class="rod" d="M {svg.point(knob)} V {@floor}"/>
  <path class="foot" d="M {knob.x - 20.0} {@floor + 2.0} l 13 -12 v -22 h 14 v 22 l 13 12 z"/>
  <g class="knob" transform={svg.translate(knob)} ...>
    <circle r="14"/>
    <path d="M 0 -9 l 3 4 h -6 z M 0 9 l 3 -4 h -6 z M -9 0 l 4 3 v -6 z M 9 0 l -4 3 v -6 z"/>
  </g>
}

// A ring where a hand has the wire, or could take it.
pub view Pinch(at: Vector, is_closed: Bool) {
  <circle class="pinch" class.closed={is_closed} r="13" transform={svg.translate(at)}/>
}

// An arrow under the procession's valley, which lights up when it's time to lift.
pub view Cue(under: Vector, is_lit: Bool) {
  <g class="cue" class.lit={is_lit} transform={svg.translate(under + xy(0.0, 42.0))}>
    <path d="M -13 3 l 13 -11 l 13 11 M -13 14 l 13 -11 l 13 11"/>
    <text x="24" y="11">"Now!"</text>
  </g>
}

pub view Reach(y: F64, caption: Caption) {
  <g class="reach" transform={svg.translate(xy(0.0, max(y, highest_line)))}>
    <path d="M 76 0 H {cabinet.width}"/>
    if caption.one_line is some(x) {
      <text class="one-line" x={x} y="-7">"They could climb this high"</text>
    }
    if caption.two_lines is some(x) {
      <text class="two-lines" x={x} y="-7">
        "They could " <tspan x={x} y="28">"climb this high"</tspan>
      </text>
    }
  </g>
}

// The key makes the animation start again at each ring.
pub view Bell(middle: Vector, rings: Int) {
  // A bell that comes back from the workbench doesn't ring its last ring again.
  var earlier_rings = rings

  task count_afresh {
    run while rings == 0

    @earlier_rings = 0
  }

  <linearGradient id="bell-metal">
    <stop offset="0" stop-color="#b9852c"/>
    <stop offset="0.36" stop-color="#fff1bf"/>
    <stop offset="0.6" stop-color="#dba640"/>
    <stop offset="1" stop-color="#7d5a1c"/>
  </linearGradient>
  <g class="bell" transform={svg.translate(middle + xy(0.0, 20.0))}>
    <path class="bracket" d="M 14 8 C 46 -22 30 -66 0 -46"/>
    <g key={rings} class.ringing={rings > @earlier_rings}>
      <circle cy="-18" r="30"/>
      <path
        class="dome"
        fill="url(#bell-metal)"
        d="M 0 -44 C -18 -44 -12 -14 -23 -5 V 0 H 23 V -5 C 12 -14 18 -44 0 -44"
      />
    </g>
  </g>
}
