// Flat outlines that face the camera, and whether two of them overlap in a picture.
must not panic

import ./optics { Distance, Lens }

// The camera looks straight ahead from this height.
pub const eye_level = 1480

// Nothing is wider or taller than the garden is long, which keeps the products below in range.
pub type Offset = Int where -optics.farthest <= it <= optics.farthest
pub type Radius = Int where 0 <= it <= optics.farthest

// All the points within `radius` of a rectangle, which covers discs, bars and rounded boxes. It's
// in millimeters, to the right of the line of sight and up from the ground.
pub data Shape { left: Offset, right: Offset, bottom: Offset, top: Offset, radius: Radius }

pub fn disc(x: Offset, y: Offset, radius: Radius) -> Shape {
  Shape { left: x, right: x, bottom: y, top: y, radius }
}

// A box with these outer edges, and round corners.
pub fn box(left: Offset, bottom: Offset, right: Offset, top: Offset, radius: Radius) -> Shape {
  // Shapes overlap when they're nearer than the sum of their radii, so square corners never would.
  proved require radius > 0
  require 2 * radius <= right - left and 2 * radius <= top - bottom

  Shape {
    left: left + radius,
    right: right - radius,
    bottom: bottom + radius,
    top: top - radius,
    radius,
  }
}

// Whether some line of sight passes through both shapes. Each is scaled by the other's distance,
// which compares their angles without dividing.
pub fn are_in_line(a: Shape, a_distance: Distance, b: Shape, b_distance: Distance) -> Bool {
  claim never panics
  claim terminates
  claim result == meet_when_scaled(a, b_distance, b, a_distance)

  across = gap(a.left * b_distance, a.right * b_distance, b.left * a_distance, b.right * a_distance)
  upward = gap(
    (a.bottom - eye_level) * b_distance,
    (a.top - eye_level) * b_distance,
    (b.bottom - eye_level) * a_distance,
    (b.top - eye_level) * a_distance,
  )
  reach = a.radius * b_distance + b.radius * a_distance
  across * across + upward * upward < reach * reach
}

// It's inline so that its differences are proved to fit where their sizes are known.
inline fn gap(a_from: Int, a_to: Int, b_from: Int, b_to: Int) -> Int {
  max(0, max(a_from - b_to, b_from - a_to))
}

// Whether the images that this lens throws on the sensor's plane overlap. A lens of focal length f
// that's focused at s scales a shape at d by f s / ((s − f) d). Here both scales are multiplied by
// (s − f) and by both distances, to keep them whole.
pub spec fn images_overlap(
  lens: Lens,
  a: Shape,
  a_distance: Int,
  b: Shape,
  b_distance: Int,
) -> Bool {
  zoom = lens.focal_length * lens.focus
  meet_when_scaled(a, zoom * b_distance, b, zoom * a_distance)
}

pub proof fn no_lens_changes_an_overlap(
  lens: Lens,
  a: Shape,
  a_distance: Distance,
  b: Shape,
  b_distance: Distance,
) {
  claim images_overlap(lens, a, a_distance, b, b_distance)
    == meet_when_scaled(a, b_distance, b, a_distance)

  enlarging_keeps_meetings(a, b_distance, b, a_distance, lens.focal_length * lens.focus)
}

// Both gaps and the reach grow by the same factor, which then cancels.
proof fn enlarging_keeps_meetings(a: Shape, a_scale: Int, b: Shape, b_scale: Int, zoom: Int) {
  require zoom > 0
  claim meet_when_scaled(a, zoom * a_scale, b, zoom * b_scale)
    == meet_when_scaled(a, a_scale, b, b_scale)

  across = gap_across(a, a_scale, b, b_scale)
  upward = gap_upward(a, a_scale, b, b_scale)
  reach = a.radius * a_scale + b.radius * b_scale
  prove gap_across(a, zoom * a_scale, b, zoom * b_scale) == zoom * across
  prove gap_upward(a, zoom * a_scale, b, zoom * b_scale) == zoom * upward

  // Both sides of the comparison have gained the square of the zoom.
  scaling_keeps_order(across * across + upward * upward, reach * reach, zoom * zoom)
}

pub spec fn meet_when_scaled(a: Shape, a_scale: Int, b: Shape, b_scale: Int) -> Bool {
  across = gap_across(a, a_scale, b, b_scale)
  upward = gap_upward(a, a_scale, b, b_scale)
  reach = a.radius * a_scale + b.radius * b_scale
  across * across + upward * upward < reach * reach
}

spec fn gap_across(a: Shape, a_scale: Int, b: Shape, b_scale: Int) -> Int {
  max(0, max(a.left * a_scale - b.right * b_scale, b.left * b_scale - a.right * a_scale))
}

spec fn gap_upward(a: Shape, a_scale: Int, b: Shape, b_scale: Int) -> Int {
  a_above = (a.bottom - eye_level) * a_scale - (b.top - eye_level) * b_scale
  b_above = (b.bottom - eye_level) * b_scale - (a.top - eye_level) * a_scale
  max(0, max(a_above, b_above))
}
