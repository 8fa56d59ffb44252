// Lays out the ray diagram. The real gaps between an image and the sensor are too small to see, so
// every length is stretched or squeezed, but always in a way that keeps its order.
import ./bench { Control }
import ./optics { Lens, closest, farthest }
import ./point { Point }
import ./scene { Thing }
import ./shot { Shot }

pub const width = 450.0
pub const height = 300.0
pub const axis = 146.0
pub const sensor_x = 385.0

const shortest_barrel = 75.0
const barrel_per_millimeter = 0.55
const opening_scale = 7.5
const closest_x = 135.0
const farthest_x = 26.0
const exaggeration = 25.0

// The cone of light from one point of a thing.
pub data Beam {
  source: Point,
  // Where its rays cross, or would if the sensor weren't in the way.
  crossing: Point,
  // The middle of the patch that it lights on the sensor, and half of that patch's height.
  landing_y: F64,
  patch_radius: F64,
}

pub fn lens_x(lens: Lens) -> F64 {
  sensor_x - shortest_barrel - barrel_per_millimeter * F64(lens.focal_length)
}

pub fn opening_radius(lens: Lens) -> F64 { opening_scale * lens.opening().sqrt() }

const units_per_doubling = (closest_x - farthest_x) / (F64(farthest) / F64(closest)).log2()

pub fn distance_x(distance: Int) -> F64 {
  closest_x - units_per_doubling * (F64(distance) / F64(closest)).log2()
}

// The beams are fanned out, so that each lands on its own part of the sensor.
table fan(thing: Thing) -> F64 {
  :flower  => 0.36
  :subject => 0.0
  :tree    => -0.36
}

const fan_apex_x = 255.0

pub fn beam(shot: Shot, thing: Thing) -> Beam {
  lens = shot.lens
  x = distance_x(shot.distance(thing))
  source = Point { x, y: axis + fan(thing) * (fan_apex_x - x) }

  // The ray through the middle of the lens goes straight on.
  slope = (axis - source.y) / (lens_x(lens) - x)
  barrel = sensor_x - lens_x(lens)
  miss = exaggerated(lens.magnification(lens.focus) - lens.magnification(shot.distance(thing)))
  reach = barrel / (1.0 + miss)
  Beam {
    source,
    crossing: Point { x: lens_x(lens) + reach, y: axis + slope * reach },
    landing_y: axis + slope * barrel,
    patch_radius: opening_radius(lens) * miss.abs(),
  }
}

// `miss` is the blur circle's width as a share of the opening's, and is positive for rays that
// cross in front of the sensor. This enlarges it, and keeps it between −1 and 1.
fn exaggerated(miss: F64) -> F64 { exaggeration * miss / (1.0 + exaggeration * miss.abs()) }

// The value that a control asks for when its handle is dragged to a point.
pub fn value_at(lens: Lens, control: Control, point: Point) -> Int {
  wanted = match control {
    :focal_length => (sensor_x - shortest_barrel - point.x) / barrel_per_millimeter
    :opening => {
      opening = (max(1.0, point.y - axis) / opening_scale).powi(2)
      10.0 * F64(lens.focal_length) / opening
    }
    else => F64(closest) * ((closest_x - point.x) / units_per_doubling).exp2()
  }

  wanted.round().to_int_clamped(0, farthest)
}
