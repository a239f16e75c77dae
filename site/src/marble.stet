// The twelve marbles that come with the sculpture. Elsewhere, a marble goes by its number here.

pub const count = 12

pub type Id = Int where 0 <= it < count

// `drag` is the share of its speed that the air takes in a second.
pub table Kind | radius: F64 | mass: F64 | drag: F64 {
  steel        | 18.0        | 6.0       | 0.02
  glass        | 12.5        | 1.0       | 0.07
}

pub data Marble { kind: Kind, hue: Int }

pub const all: [Marble; count] = [
  Marble { kind: :steel, hue: 210 },
  Marble { kind: :glass, hue: 355 },
  Marble { kind: :glass, hue: 42 },
  Marble { kind: :glass, hue: 150 },
  Marble { kind: :glass, hue: 205 },
  Marble { kind: :glass, hue: 275 },
  Marble { kind: :glass, hue: 20 },
  Marble { kind: :glass, hue: 178 },
  Marble { kind: :steel, hue: 210 },
  Marble { kind: :glass, hue: 320 },
  Marble { kind: :glass, hue: 85 },
  Marble { kind: :glass, hue: 232 },
]

pub fn radius(id: Id) -> F64 { all[id].kind.radius }
pub fn mass(id: Id) -> F64 { all[id].kind.mass }
pub fn drag(id: Id) -> F64 { all[id].kind.drag }
