// A thin lens, and the blur that it makes. Lengths are whole millimeters and blur is in microns, so
// that no rounding error can decide whether something is sharp.
must not panic

pub const closest = 400
pub const farthest = 14_000

// Every distance is measured from the lens.
pub type Distance = Int where closest <= it <= farthest
pub type FocalLength = Int where 24 <= it <= 200

// In tenths, so f/2.8 is 28.
pub type FNumber = Int where 14 <= it <= 220

// The widest blur circle that still counts as sharp, in microns.
pub type BlurLimit = Int where 5 <= it <= 100

pub data Lens { focal_length: FocalLength, f_number: FNumber, focus: Distance }

// The whole millimeters that are sharp, including both ends, so the true ends are rounded inward.
// With no far end, it reaches the horizon.
pub data Zone { near: Int, far: Int? } where 0 < near and near <= (far else near)

// Whether the light from a point at `distance` lands within a circle of this width. With focal
// length f, f-number N and focus s, a point at d makes a circle of f²|d − s| / (N d (s − f)). This
// has the divisor multiplied out, and the 10,000 converts from millimeters and tenths.
pub spec fn lands_within(lens: Lens, distance: Int, microns: Int) -> Bool {
  10_000 * lens.focal_length * lens.focal_length * (distance - lens.focus).abs()
    <= microns * lens.f_number * distance * (lens.focus - lens.focal_length)
}

// The width of a point's blur circle, in microns. It's rounded up, so that a circle that is just
// over a limit is never shown as equal to it.
pub fn Lens.blur(self, distance: Distance) -> Int {
  claim never panics
  claim terminates
  claim lands_within(self, distance, result) and not lands_within(self, distance, result - 1)
  claim (result == 0) == (distance == @focus)

  spread = 10_000 * @focal_length * @focal_length * (distance - @focus).abs()
  spread.ceil_div(@f_number * distance * (@focus - @focal_length))
}

pub fn Lens.is_sharp(self, distance: Distance, limit: BlurLimit) -> Bool {
  claim never panics
  claim terminates
  claim result == lands_within(self, distance, limit)

  @blur(distance) <= limit
}

pub fn Lens.sharp_zone(self, limit: BlurLimit) -> Zone {
  claim never panics
  claim terminates
  claim every distance: Int {
    if distance > 0 { result.has(distance) == lands_within(self, distance, limit) }
  }

  spread = 10_000 * @focal_length * @focal_length
  slack = limit * @f_number * (@focus - @focal_length)
  solve_zone(@focus, spread, slack)
}

// The distances at which the blur's inequality holds, once its constants are gathered into two.
fn solve_zone(focus: Distance, spread: Int, slack: Int) -> Zone {
  require 0 < spread <= 10_000 * 200 * 200 and 0 < slack <= 100 * 220 * farthest
  claim never panics
  claim terminates
  claim every distance: Int {
    if distance > 0 {
      result.has(distance) == (spread * (distance - focus).abs() <= slack * distance)
    }
  }

  near = (spread * focus).ceil_div(spread + slack)
  if slack >= spread { return Zone { near, far: none } }
  Zone { near, far: spread * focus / (spread - slack) }
}

pub spec fn Zone.has(self, distance: Int) -> Bool {
  @near <= distance and distance <= (@far else distance)
}

// The depth of field between the rounded ends, or none if it has no end.
pub fn Zone.depth(self) -> Int? {
  claim never panics
  claim terminates
  claim if result is some(depth) { @far == @near + depth } else { @far is none }

  (try @far) - @near
}

// Rounding the ends never promises depth that isn't there, and loses less than 2 mm. With
// h = f² / (N c) for a limit of c, the true depth is 2 h s (s − f) / (h² − (s − f)²), and it's
// endless once s − f reaches h. Here h and s − f are both multiplied by N c.
pub proof fn depth_is_short_by_less_than_2_mm(lens: Lens, limit: BlurLimit) {
  spec h = 10_000 * lens.focal_length * lens.focal_length
  spec reach = limit * lens.f_number * (lens.focus - lens.focal_length)
  claim (lens.sharp_zone(limit).depth() is none) == (reach >= h)
  claim if lens.sharp_zone(limit).depth() is some(depth) {
    divisor = h * h - reach * reach
    depth * divisor <= 2 * h * lens.focus * reach < (depth + 2) * divisor
  }

  zone = lens.sharp_zone(limit)
  if zone.far is some(far) { subtract_rounded_ends(h, reach, lens.focus, zone.near, far) }
}

// The true ends are h s / (h ± reach), and this puts them over one divisor.
proof fn subtract_rounded_ends(h: Int, reach: Int, focus: Int, near: Int, far: Int) {
  require 0 < reach < h
  require (near - 1) * (h + reach) < h * focus <= near * (h + reach)
  require far * (h - reach) <= h * focus < (far + 1) * (h - reach)

  spec divisor = h * h - reach * reach
  claim (far - near) * divisor <= 2 * h * focus * reach < (far - near + 2) * divisor

  // The near end has moved inward by less than a millimeter.
  prove (near - 1) * divisor < h * focus * (h - reach) <= near * divisor

  // The same goes for the far end.
  prove far * divisor <= h * focus * (h + reach) < (far + 1) * divisor
}

// The width of the hole that the light comes through.
pub fn Lens.opening(self) -> F64 { 10.0 * F64(@focal_length) / F64(@f_number) }

// How far behind the lens the sensor has to be, for the focus that's set.
pub fn Lens.sensor_distance(self) -> F64 {
  F64(@focal_length * @focus) / F64(@focus - @focal_length)
}

// How many millimeters of the sensor are covered by a millimeter at `distance`.
pub fn Lens.magnification(self, distance: Distance) -> F64 { @sensor_distance() / F64(distance) }

// The blur circle of a point on the horizon, in millimeters.
pub fn Lens.horizon_blur(self) -> F64 { @opening() * @magnification(@focus) }
