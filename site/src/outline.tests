test "discs that only touch don't overlap" {
  near = disc(0, eye_level, 100)
  expect not are_in_line(near, 1000, disc(300, eye_level, 100), 2000)
  expect are_in_line(near, 1000, disc(299, eye_level, 100), 2000)
}

test "heights are seen from eye level, and not from the ground" {
  near = disc(0, eye_level - 200, 10)
  expect are_in_line(near, 1000, disc(0, eye_level - 600, 10), 3000)
  expect not are_in_line(near, 1000, near, 3000)
}

test "a box's round corner hides nothing" {
  speck = disc(195, eye_level + 195, 2)
  expect not are_in_line(box(0, eye_level, 200, eye_level + 200, 50), 1000, speck, 1000)
  expect are_in_line(box(0, eye_level, 200, eye_level + 200, 1), 1000, speck, 1000)
}
