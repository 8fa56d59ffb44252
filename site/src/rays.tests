test "rays cross in front of the sensor just when they come from beyond the focus" (
  shot: Shot,
  thing: Thing,
) {
  crossing = beam(shot, thing).crossing.x
  if shot.distance(thing) == shot.lens.focus {
    expect crossing.is_near(sensor_x, 1e-9)
  } else {
    expect (crossing < sensor_x) == (shot.distance(thing) > shot.lens.focus)
  }
}

test "a wider blur circle is drawn as a wider patch" (shot: Shot, a: Thing, b: Thing) {
  if shot.blur(a) < shot.blur(b) {
    expect beam(shot, a).patch_radius < beam(shot, b).patch_radius
  }
}

test "a handle that hasn't moved asks for the value that it has" (shot: Shot) {
  lens = shot.lens
  rim = Point { x: lens_x(lens), y: axis + opening_radius(lens) }
  expect value_at(lens, :focal_length, rim) == lens.focal_length
  expect value_at(lens, :opening, rim) == lens.f_number
  expect value_at(lens, :tree, beam(shot, :tree).source) == shot.distance(:tree)
}

// Every value in this drawing grows toward the left or the top. A drag can go well outside it.
test "dragging a handle farther never turns its control back" (lens: Lens, control: Control) {
  for step in -20..40 {
    (here, back) = (25.0 * F64(step), 25.0 * F64(step + 1))
    asked = value_at(lens, control, Point { x: here, y: here })
    expect asked >= value_at(lens, control, Point { x: back, y: here })
    expect asked >= value_at(lens, control, Point { x: here, y: back })
  }
}
