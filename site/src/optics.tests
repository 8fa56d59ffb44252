const portrait = Lens { focal_length: 100, f_number: 20, focus: 3000 }

// The opening is 50 mm and the magnification 1/29, so these are 50/29 of 6/9 and of 0.5/2.5.
expect portrait.blur(9000) == 1150
expect portrait.blur(2500) == 345
expect portrait.blur(3000) == 0
expect portrait.sharp_zone(30) == Zone { near: 2949, far: 3053 }
expect portrait.sharp_zone(30).depth() == 104
expect portrait.horizon_blur().is_near(50.0 / 29.0, 1e-9)

test "a circle exactly as wide as the limit is sharp, and one a hair wider isn't" {
  lens = Lens { focal_length: 50, f_number: 100, focus: 2550 }
  expect lens.blur(5100) == 50 and lens.is_sharp(5100, 50)
  expect lens.blur(5101) == 51 and not lens.is_sharp(5101, 50)
}

test "the zone reaches the horizon from the hyperfocal distance on" {
  lens = Lens { focal_length: 50, f_number: 100, focus: 5050 }
  expect lens.sharp_zone(50) == Zone { near: 2525, far: none }
  expect Lens { ..lens, focus: 5049 }.sharp_zone(50).far is not none
}

test "a zone that's thinner than a millimeter is just the focus" {
  zone = Lens { focal_length: 200, f_number: 14, focus: 400 }.sharp_zone(5)
  expect zone == Zone { near: 400, far: 400 } and zone.depth() == 0
}

// Follows one ray from a point on the axis, by the rim of the opening, to the sensor. It returns
// how far from the axis the ray lands, and shares no formula with the code.
fn trace_rim_ray(lens: Lens, distance: Int) -> F64 {
  focal_length = F64(lens.focal_length)
  rim = focal_length / (F64(lens.f_number) / 10.0) / 2.0
  slope = rim / F64(distance) - rim / focal_length
  sensor = 1.0 / (1.0 / focal_length - 1.0 / F64(lens.focus))
  (rim + slope * sensor).abs()
}

test "the blur circle is where a traced ray lands" (lens: Lens, distance: Distance) {
  traced = 2000.0 * trace_rim_ray(lens, distance)
  expect -0.001 < F64(lens.blur(distance)) - traced < 1.001
}
