// The paintings of the three things and the horizon, which every picture on the page reuses.
// They're in the scene's own units, with y pointing up.
import ./lights
import ./outline { Shape }
import ./scene { Bloom, Thing }

pub view Artwork() {
  <svg class="artwork" aria-hidden="true">
    <defs>
      // Each painting is cut to its outline, so what's seen to overlap is what's said to.
      for thing in Thing.all {
        <clipPath id="outline-{thing.name}"><Shapes shapes={thing.outline()}/></clipPath>
      }
      <g id="art-flower" clip-path="url(#outline-flower)"><Hollyhock/></g>
      <g id="art-subject" clip-path="url(#outline-subject)"><Coat/><Head/></g>
      <g id="art-tree" clip-path="url(#outline-tree)"><Tree/></g>
      <g id="art-horizon"><Horizon/></g>
    </defs>
  </svg>
}

view Shapes(shapes: [Shape]) {
  for i, shape in shapes key i {
    <rect
      x={shape.left - shape.radius}
      y={shape.bottom - shape.radius}
      width={shape.right - shape.left + 2 * shape.radius}
      height={shape.top - shape.bottom + 2 * shape.radius}
      rx={shape.radius}
    />
  }
}

view Hollyhock() {
  <g fill="#6fa863"><Shapes shapes={scene.stalk}/></g>
  <circle cx="-216" cy="1596" r="8" fill="#f47fb0"/>
  for i, bloom in scene.blooms key i {
    size = F64(bloom.petal_radius)
    <g fill="#ff9cc6" stroke="#e5609b" stroke-width="1.5"><Shapes shapes={bloom.petals()}/></g>
    <path d={veins(bloom)} stroke="#d9478a" stroke-width="1.3"/>
    <circle cx={bloom.x} cy={bloom.y} r={size * 0.66} fill="#a81f5e"/>
    <circle cx={bloom.x} cy={bloom.y} r={size * 0.26} fill="#ffe9a3"/>
  }
}

// A path of lines from a bloom's middle, with a longer one along each petal.
fn veins(bloom: Bloom) -> Text {
  var path = ""
  for vein in 0..15 {
    length = F64(bloom.petal_radius) * (if vein % 3 == 0 { 1.6 } else { 1.2 })
    angle = F64(vein * 24).to_radians()
    path.add("M{bloom.x} {bloom.y}l{length * angle.sin()} {length * angle.cos()}")
  }

  path
}

view Coat() {
  <path d="M-130 0h260v700h-260z" fill="#33365c"/>
  <path d="M-130 0h260v280h-260z" fill="#b8432f"/>
  <path d="M-210 560h420v860h-420z" fill="#2aa7b0"/>
  <path d="M120 1420Q165 1100 130 560H210V1420z" fill="#1f8793"/>
  <path d="M-138 1270V800M138 1270V800M0 1300V560" stroke="#146673" stroke-width="4"/>
  <path d="M-112 1410L-84 1322L0 1270L84 1322L112 1410z" fill="#5ccbd0"/>
  for y in [1225, 1150, 1075, 1000] { <circle cx="22" cy={y} r="10" fill="#ffe6b0"/> }

  // The scarf's fine stripes are the first thing that blur takes away.
  <path d="M-90 1372H90V1465H-90zM-72 1200h58v180h-58z" fill="#fbeed7"/>
  <path d="M-90 1418H90" stroke="#d4452f" stroke-width="92" stroke-dasharray="6"/>
  <path d="M-43 1200V1372" stroke="#d4452f" stroke-width="58" stroke-dasharray="6"/>
}

view Head() {
  <rect x="-114" y="1450" width="228" height="230" rx="70" fill="#bdb9cc"/>
  <rect x="-78" y="1444" width="156" height="210" rx="76" fill="#f2bd98"/>
  <path d="M-90 1560Q-60 1600 28 1628Q56 1590 90 1566V1680H-90z" fill="#e4e1ee"/>
  <path
    d="M-100 1590Q-108 1530 -92 1490M100 1590Q108 1530 96 1495"
    fill="none"
    stroke="#e4e1ee"
    stroke-width="3"
  />
  for side in [-1, 1] {
    <circle cx={side * 47} cy="1515" r="15" fill="#ee9c85"/>
    <circle cx={side * 32} cy="1556" r="25" fill="#fff3" stroke="#4b2c2a" stroke-width="4"/>
    <circle cx={side * 31} cy="1555" r="7" fill="#2c2233"/>
    <circle cx={side * 31 - 2} cy="1558" r="2" fill="#fff"/>
  }
  <g fill="none" stroke-linecap="round" stroke-width="4">
    <path d="M-7 1560Q0 1566 7 1560" stroke="#4b2c2a"/>
    <path d="M-8 1521Q0 1513 8 1521" stroke="#cf8a68"/>
    <path d="M-24 1495Q0 1473 24 1495" stroke="#b5362f"/>
  </g>
  <rect x="-138" y="1630" width="250" height="92" rx="46" fill="#d4452f"/>
  <path d="M-24 1718h18v26h-18z" fill="#d4452f"/>
  <path d="M-92 1636H72" stroke="#a22f22" stroke-width="12" stroke-linecap="round"/>
}

const leaves_a_bough = 70
const golden_angle = 2.39996

// A path of leaves, which spiral out from the middle of each bough. `turn` varies the pattern.
fn leaves(turn: F64) -> Text {
  var path = ""
  for bough in scene.crown {
    for i in 0..leaves_a_bough {
      angle = F64(i) * golden_angle + turn
      reach = F64(bough.radius) * (F64(i) / F64(leaves_a_bough)).sqrt()
      x = (F64(bough.left) + reach * angle.cos()).round()
      y = (F64(bough.top) + reach * angle.sin()).round()
      side = if i % 2 == 0 { 1 } else { -1 }
      path.add("M{x} {y}q{side * 48} 0 {side * 52} -52q{side * -48} 0 {side * -52} 52")
    }
  }

  path
}

const shaded_leaves = leaves(0.0)
const lit_leaves = leaves(1.3)

view Tree() {
  <path d="M780 0h260v1500h-260z" fill="#4a3228"/>
  <path
    d="M850 0V1300M915 90V1300M975 20V1300"
    stroke="#31211e"
    stroke-width="14"
    stroke-dasharray="210 70"
  />
  <g fill="#12332f"><Shapes shapes={scene.crown}/></g>
  <path d={shaded_leaves} fill="#1a463a"/>
  <path d={lit_leaves} fill="#2b6147"/>
  for i, strand in lights.strands key i {
    (x, y) = strand.at(0.5)
    <path
      d="M{strand.from.0} {strand.from.1}Q{x} {y - strand.sag} {strand.to.0} {strand.to.1}"
      fill="none"
      stroke="#0a1a1a"
      stroke-width="9"
    />
  }
}

view Horizon() {
  <linearGradient id="sky" gradientUnits="userSpaceOnUse" x1="0" y1="0" x2="0" y2="330">
    <stop offset="0" stop-color="#f7a760"/>
    <stop offset="0.12" stop-color="#c96a72"/>
    <stop offset="0.32" stop-color="#5b4484"/>
    <stop offset="1" stop-color="#1b2050"/>
  </linearGradient>
  <linearGradient id="lawn" gradientUnits="userSpaceOnUse" x1="0" y1="0" x2="0" y2="-220">
    <stop offset="0" stop-color="#2d3550"/>
    <stop offset="0.3" stop-color="#24403f"/>
    <stop offset="1" stop-color="#18302b"/>
  </linearGradient>
  <path d="M-3000 -5H3000V3000H-3000z" fill="url(#sky)"/>
  <path
    d="M-1200 0S-850 60 -680 60S-500 28 -400 28S-300 42 -210 42S-90 18 20 18S250 50 400 50S800 0 1200 0z"
    fill="#5c426e"
  />
  <path
    d="M-900 -1S-600 26 -450 26S-300 14 -220 14S-160 20 -100 20S60 8 200 8S420 22 560 22S750 -1 900 -1z"
    fill="#383258"
  />
  <path d="M-3000 0H3000V-3000H-3000z" fill="url(#lawn)"/>
}
