import ./marble { Id }
import ./plane { Vector }
import ./svg

pub view Glazes() {
  <defs>
    <radialGradient id="steel" cx="0.38" cy="0.3" r="0.8">
      <stop offset="0" stop-color="#ffffff"/>
      <stop offset="0.35" stop-color="#b9c6cf"/>
      <stop offset="0.72" stop-color="#39464f"/>
      <stop offset="1" stop-color="#a99a78"/>
    </radialGradient>
    <radialGradient id="gloss" cx="0.36" cy="0.3" r="0.75">
      <stop offset="0" stop-color="#fff" stop-opacity="0.55"/>
      <stop offset="0.45" stop-color="#fff" stop-opacity="0"/>
      <stop offset="1" stop-color="#001" stop-opacity="0.5"/>
    </radialGradient>
  </defs>
}

// It's drawn with a radius of 1, and scaled. The pattern turns, and the highlight doesn't.
pub view Marble(id: Id, position: Vector, angle: F64) {
  live hue = marble.all[id].hue
  live turn = "rotate({angle.to_degrees().floor_mod(360.0).round()})"

  <g class="marble" id="marble-{id}" transform={svg.translate(position)}>
    <g transform="scale({marble.radius(id)})">
      match marble.all[id].kind {
        :steel => {
          <circle r="1" fill="url(#steel)"/>
          <path class="scratch" d="M -0.95 0 Q 0 0.5 0.95 0" transform={@turn}/>
        }
        :glass => {
          <circle r="1" fill="hsl({@hue} 85% 54%)"/>
          <path
            d="M -0.9 0 C -0.4 -0.9 0.3 0.3 0.9 0 C 0.4 0.9 -0.3 -0.3 -0.9 0"
            fill="hsl({@hue + 25} 100% 88%)"
            transform={@turn}
          />
          <circle r="1" fill="url(#gloss)"/>
        }
      }
      <circle cx="-0.36" cy="-0.44" r="0.16" fill="#fff" opacity="0.9"/>
    </g>
  </g>
}

// Three faint lines of different lengths add up to a streak that fades.
pub view Trail(id: Id, trail: [Vector]) {
  live saturation = if marble.all[id].kind == :steel { 15 } else { 90 }

  <g class="trail" stroke="hsl({marble.all[id].hue} {@saturation}% 70%)">
    for third in 1..=3 {
      <polyline
        points={svg.points(trail[..trail.size * third / 3])}
        stroke-width={marble.radius(id) * F64(4 - third) / 2.0}
      />
    }
  </g>
}
