test "rays cross in front of the sensor just when they come from beyond the focus" (
  shot: Shot,
  thing: Thing,
) {
  crossing = beam(shot, thing).crossing.x
  if shot.distance(thing) == shot.lens.focus {
    expect crossing.is_near(sensor_x, 1e-9)
  } else {
    expect (crossing < sensor_x) == (shot.distance(thing) > shot.lens.focus)
  }
}

test "a wider blur circle is drawn as a wider patch" (shot: Shot, a: Thing, b: Thing) {
  if shot.blur(a) < shot.blur(b) {
    expect beam(shot, a).patch_radius < beam(shot, b).patch_radius
  }
}

test "a handle that hasn't moved asks for the value that it has" (shot: Shot) {
  lens = shot.lens
  rim = Point { x: lens_x(lens), y: axis + opening_radius(lens) }
  expect value_at(lens, :focal_length, rim) == lens.focal_length
  expect value_at(lens, :opening, rim) == lens.f_number
  expect value_at(lens, :tree, beam(shot, :tree).source) == shot.distance(:tree)
}
