import ./shot { portrait }

test "a difference of exactly a tenth counts, and a smaller one doesn't" {
  (a, b, c) = (portrait(50, 190, 3000), portrait(50, 180, 3000), portrait(50, 175, 3000))
  expect [a, b, c].map(one => one.blur(:tree)) == [30, 32, 33]
  expect Prediction.more(:circle).holds(a, c)
  expect not Prediction.more(:circle).holds(a, b) and not Prediction.more(:circle).holds(c, a)
}

test "a tenth more depth counts, whichever picture comes first" {
  [a, b, c] = [29, 31, 32].map(limit => Shot { ..portrait(100, 20, 3000), limit })
    else panic("there are three")
  expect [a, b, c].map(one => Prediction.more(:depth).reading(one)) == ["10 cm", "10.6 cm", "11 cm"]
  expect Prediction.more(:depth).holds(a, c) and Prediction.less(:depth).holds(c, a)
  expect not Prediction.more(:depth).holds(a, b) and not Prediction.less(:depth).holds(b, a)
}

test "an endless zone is deeper than any other, and never has a third in front" {
  (shallow, endless) = (portrait(50, 80, 3500), portrait(24, 220, 3000))
  expect Prediction.more(:depth).holds(shallow, endless)
  expect not Prediction.more(:depth).holds(endless, endless)
  expect not Prediction.third_in_front.holds(shallow, endless)
}

test "a share passes for a third if it's within a tenth of one, in both pictures" {
  third = portrait(50, 80, 3500)

  // These have 36.8%, 36.3%, 30.5% and 30.1% in front.
  for (distance, passes) in [(2800, false), (2900, true), (4100, true), (4200, false)] {
    expect Prediction.third_in_front.holds(third, portrait(50, 80, distance)) == passes
    expect Prediction.third_in_front.holds(portrait(50, 80, distance), third) == passes
  }
}

test "no change is seen in both directions" (prediction: Prediction, a: Shot, b: Shot) {
  if prediction != :third_in_front {
    expect not (prediction.holds(a, b) and prediction.holds(b, a)) and not prediction.holds(a, a)
  }
}
