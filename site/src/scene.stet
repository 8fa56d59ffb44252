// The three things in the garden. The picture is cut from these outlines, and overlaps are worked
// out from them too.
import ./outline { Shape, box, disc }

// They're in order, from the nearest to the farthest.
pub table Thing | label: Str  | phrase: Str {
  flower        | "Hollyhock" | "the hollyhock"
  subject       | "Mabel"     | "Mabel"
  tree          | "Tree"      | "the tree"
}

pub fn Thing.outline(self) -> [Shape] {
  match self {
    :flower => flower_outline
    :subject => subject_outline
    :tree => tree_outline
  }
}

pub data Bloom { x: Int, y: Int, petal_radius: Int }
  where -1000 <= x <= 1000 and 0 <= y <= 2000 and 0 < petal_radius <= 100

pub const blooms: List<Bloom> = [
  Bloom { x: -262, y: 1235, petal_radius: 32 },
  Bloom { x: -196, y: 1322, petal_radius: 31 },
  Bloom { x: -262, y: 1405, petal_radius: 27 },
  Bloom { x: -210, y: 1482, petal_radius: 22 },
  Bloom { x: -250, y: 1544, petal_radius: 16 },
]

// The corners of a pentagon, in hundredths.
const petal_directions = [(0, 100), (95, 31), (59, -81), (-59, -81), (-95, 31)]

pub fn Bloom.petals(self) -> List<Shape> {
  size = @petal_radius
  petal_directions.map(((right, up)) => disc(@x + right * size / 100, @y + up * size / 100, size))
}

pub const stalk: List<Shape> = [
  box(-237, 0, -227, 1650, 5),
  disc(-220, 1590, 13),  // Three buds
  disc(-241, 1622, 10),
  disc(-231, 1652, 8),
  box(-350, 1080, -232, 1140, 30),  // Four leaves
  box(-380, 930, -232, 1000, 35),
  box(-400, 700, -232, 780, 40),
  box(-420, 440, -232, 530, 45),
]

const flower_outline = stalk + blooms.flat_map(bloom => bloom.petals())

const subject_outline: List<Shape> = [
  box(-125, 0, -15, 700, 30),  // Legs
  box(15, 0, 125, 700, 30),
  box(-205, 560, 205, 1410, 125),  // Coat
  box(-88, 1372, 88, 1462, 36),    // Scarf
  box(-114, 1450, 114, 1680, 70),  // Head
  box(-138, 1630, 112, 1722, 46),  // Beret
  box(-22, 1710, -8, 1742, 7),
]

pub const crown: List<Shape> = [
  disc(900, 2400, 700),
  disc(330, 2130, 520),
  disc(1500, 2150, 560),
  disc(60, 1720, 360),
  disc(1780, 1700, 380),
  disc(950, 1750, 560),
  disc(480, 1480, 380),
  disc(1380, 1470, 370),
]

const tree_outline = crown + [box(790, 0, 1030, 1500, 30)]
