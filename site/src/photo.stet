// Paints the picture that a shot makes, one layer for each distance.
import ./lights { Light }
import ./outline { eye_level }
import ./scene { Thing }
import ./shot { Shot }
import ./words

const width = 600.0
const height = 400.0

// With `framed`, it outlines what that shot takes in, if it's a narrower view from the same spot.
pub view Photo(shot: Shot, framed: Shot? = none) {
  live units_a_millimeter = width / F64(shot.sensor.width)

  <svg
    class="photo"
    viewBox="{-width / 2.0} {-height / 2.0} {width} {height}"
    role="img"
    aria-label="A picture in which {words.description(shot)}"
  >
    <Layer
      name="horizon"
      scale={shot.lens.sensor_distance() / 1000.0 * @units_a_millimeter}
      level={0}
      blur={shot.lens.horizon_blur() * @units_a_millimeter}
      lit={lights.on_horizon}
    >
      <use href="#art-horizon"/>
    </Layer>
    for thing in Thing.all.reversed() {
      <Layer
        name={thing.name}
        scale={shot.lens.magnification(shot.distance(thing)) * @units_a_millimeter}
        level={eye_level}
        blur={F64(shot.blur(thing)) / 1000.0 * @units_a_millimeter}
        lit={lights.on_thing(thing)}
      >
        <use href="#art-{thing.name}"/>
      </Layer>
    }
    if framed is some(inner) and shot.crop_to(inner) is some(share) {
      <rect
        class="crop"
        x={-share * width / 2.0}
        y={-share * height / 2.0}
        width={share * width}
        height={share * height}
      />
    }
  </svg>
}

// Draws a painting and its lights, with the height `level` in the middle of the picture. `blur` is
// the width of the blur circle, in the picture's units.
view Layer(name: Str, scale: F64, level: Int, blur: F64, lit: [Light], children: view()) {
  // Ids are shared by the whole page, so each layer draws a number of its own for its filters. A
  // UUID won't do, since `url(#…)` only takes numbers in its holes.
  var number = Random.below(1_000_000_000_000_000)

  live placement = "scale({scale} {-scale}) translate(0 {-level})"
  live smallest_light = scale * (lit.map(light => light.width).min() else 0.0)

  <g class="layer-{name}">
    <Softening id="paint-{@number}" blur={blur}/>
    <g filter="url(#paint-{@number})"><g class="paint" transform={@placement}>children()</g></g>

    // A round light that's spread over a circle is as wide as the larger of the two, and its edge
    // is as soft as the smaller.
    <Softening id="lights-{@number}" blur={min(blur, @smallest_light)}/>
    <g class="lights" filter="url(#lights-{@number})">
      <g transform={@placement}>
        for i, light in lit key i {
          across = max(light.width, blur / scale)
          <circle
            cx={light.x}
            cy={light.y}
            r={across / 2.0}
            fill={light.glow.color}
            fill-opacity={brightness(light.width / across)}
          />
        }
      </g>
    </g>
  </g>
}

// A light is far brighter than a screen, so it's shown fading more slowly than it spreads.
fn brightness(share_of_width: F64) -> F64 { min(1.0, 1.4 * share_of_width.sqrt()) }

// SVG can't spread a painting over a disc. This is the Gaussian blur with the same variance.
view Softening(id: HtmlName, blur: F64) {
  live margin = min(blur.ceil(), height)

  <filter
    id={id}
    filterUnits="userSpaceOnUse"
    color-interpolation-filters="sRGB"
    x={-width / 2.0 - @margin}
    y={-height / 2.0 - @margin}
    width={width + 2.0 * @margin}
    height={height + 2.0 * @margin}
  >
    <feGaussianBlur stdDeviation={blur / 4.0}/>
  </filter>
}
