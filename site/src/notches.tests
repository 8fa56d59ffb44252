test "the focus can land on each thing, even after a walk of an odd length" {
  walked = Bench(bench.first_shot).adjusted(:walk, 3333) else panic("the walk was refused")
  expect [2633, 3333, 9333].all(distance => all(walked, :focus).has(distance))
}

test "a step goes to the next notch, and stops at the end" {
  start = Bench(shot.portrait(200, 20, 3000))
  expect next(start, :opening, true) == 22 and next(start, :opening, false) == 18
  expect next(start, :focal_length, true) is none
  expect nearest(all(start, :flower), 99_000) == 2900
}

test "with the framing kept, every notch of the walk is reached exactly" {
  var start = Bench(shot.portrait(each(24, 85, 199), 20, each(1100, 3700, 7000)))
  start.keep_framing(true)
  for distance in all(start, :walk) {
    expect start.adjusted(:walk, distance)?.value(:walk) == distance
  }
}
