// The small, bright lights in the scene. Each is painted as its own blur circle.
import ./scene { Thing }

// A thing's lights are placed in its own millimeters, and the horizon's in milliradians.
pub data Light { x: F64, y: F64, width: F64, glow: Glow }

pub table Glow | color: Literal {
  amber        | "#ffb347"
  cream        | "#ffe6b0"
  coral        | "#ff8a5c"
  white        | "#eef4ff"
}

// A string of bulbs, which sags between two branches.
pub data Strand { from: (F64, F64), to: (F64, F64), sag: F64, bulbs: Int }

pub const strands: List<Strand> = [
  Strand { from: (450.0, 2800.0), to: (1400.0, 2750.0), sag: 170.0, bulbs: 6 },
  Strand { from: (-20.0, 2400.0), to: (1900.0, 2400.0), sag: 260.0, bulbs: 16 },
  Strand { from: (-170.0, 1960.0), to: (1950.0, 2050.0), sag: 270.0, bulbs: 20 },
  Strand { from: (-240.0, 1620.0), to: (2050.0, 1600.0), sag: 270.0, bulbs: 22 },
]

// The point that's this fraction of the way along.
pub fn Strand.at(self, along: F64) -> (F64, F64) {
  drop = 4.0 * @sag * along * (1.0 - along)
  (@from.0 + (@to.0 - @from.0) * along, @from.1 + (@to.1 - @from.1) * along - drop)
}

fn Strand.lights(self) -> List<Light> {
  List.filled_by(@bulbs, i => {
    (x, y) = @at(F64(i) / F64(@bulbs - 1))
    droop = F64(i * 7 % 5) * 22.0
    Light { x, y: y - droop, width: 26.0, glow: Glow.all[(i + @bulbs) % 3] }
  })
}

const dewdrop = [Light { x: -176.0, y: 1296.0, width: 4.0, glow: :white }]
const earring = [Light { x: 78.0, y: 1508.0, width: 10.0, glow: :white }]
const bulbs = strands.flat_map(strand => strand.lights())

pub fn on_thing(thing: Thing) -> [Light] {
  match thing {
    :flower => dewdrop
    :subject => earring
    :tree => bulbs
  }
}

// The moon, and the windows of a village.
pub const on_horizon: List<Light> = [
  Light { x: -128.0, y: 78.0, width: 9.0, glow: :white },
  Light { x: -66.0, y: 3.0, width: 1.2, glow: :amber },
  Light { x: -80.0, y: 6.0, width: 1.0, glow: :cream },
  Light { x: -133.0, y: 4.0, width: 1.4, glow: :amber },
  Light { x: -144.0, y: 9.0, width: 1.2, glow: :cream },
  Light { x: -162.0, y: 3.0, width: 1.4, glow: :coral },
  Light { x: -205.0, y: 8.0, width: 1.4, glow: :amber },
  Light { x: -310.0, y: 5.0, width: 1.4, glow: :cream },
]
