test "discs that only touch don't overlap" {
  near = disc(0, eye_level, 100)
  expect not are_in_line(near, 1000, disc(300, eye_level, 100), 2000)
  expect are_in_line(near, 1000, disc(299, eye_level, 100), 2000)
}

test "heights are seen from eye level, and not from the ground" {
  near = disc(0, eye_level - 200, 10)
  expect are_in_line(near, 1000, disc(0, eye_level - 600, 10), 3000)
  expect not are_in_line(near, 1000, near, 3000)
}

test "a box's round corner hides nothing" {
  speck = disc(195, eye_level + 195, 2)
  expect not are_in_line(box(0, eye_level, 200, eye_level + 200, 50), 1000, speck, 1000)
  expect are_in_line(box(0, eye_level, 200, eye_level + 200, 1), 1000, speck, 1000)
}

// Whether a line of sight passes through a shape that has been grown by `margin`. The line and the
// margin are given in milliradians.
fn is_hit(shape: Shape, distance: Int, right: Int, up: Int, margin: F64) -> Bool {
  scale = F64(distance) / 1000.0
  (x, y) = (F64(right) * scale, F64(eye_level) + F64(up) * scale)
  nearest_x = x.clamp(F64(shape.left), F64(shape.right))
  nearest_y = y.clamp(F64(shape.bottom), F64(shape.top))
  (x - nearest_x).hypot(y - nearest_y) < F64(shape.radius) + margin * scale
}

data Sample { x: u8, y: u8, width: u8, height: u8, radius: u8, depth: u8 }

fn Sample.distance(self) -> Int { 3000 + 10 * Int(@depth) }

fn Sample.shape(self) -> Shape {
  (left, bottom) = (Int(@x) - 128, eye_level + Int(@y) - 128)
  Shape {
    left,
    right: left + @width / 4,
    bottom,
    top: bottom + @height / 4,
    radius: 1 + @radius / 4,
  }
}

fn any_line_hits_both(a: Sample, b: Sample, margin: F64) -> Bool {
  for right in -70..=90 by 2 {
    for up in -70..=90 by 2 {
      if [a, b].all(one => is_hit(one.shape(), one.distance(), right, up, margin)) { return true }
    }
  }

  false
}

test "shapes are in line when a search finds a line of sight through both" (a: Sample, b: Sample) {
  if are_in_line(a.shape(), a.distance(), b.shape(), b.distance()) {
    // The lines are 2 milliradians apart, so every point is within 1.5 of one.
    expect any_line_hits_both(a, b, 1.5)
  } else {
    expect not any_line_hits_both(a, b, -1e-9)
  }
}
