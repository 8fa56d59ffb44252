import test_tabs { open_tab }
import ./reading { number, numbers }

with test_tabs

test "the picture scales and blurs each thing by its own distance" {
  tab = open_tab("/")

  // The sensor is 3000/29 mm behind the lens, and its 36 mm are drawn 600 units wide.
  for (name, distance, microns) in [
    ("flower", 2300.0, 525.0), ("subject", 3000.0, 0.0), ("tree", 9000.0, 1150.0),
  ] {
    scale = numbers(tab, "#picture .layer-{name} .paint", "transform")[0]
    expect scale.is_near(3000.0 / 29.0 / distance * 600.0 / 36.0, 1e-6)
    softness = number(tab, "#picture .layer-{name} filter:first-child > *", "stdDeviation")
    expect softness.is_near(microns / 60.0 / 4.0, 1e-6)
  }

  // A bulb's disc covers 100 mm of the tree: the 50 mm opening, seen from twice as far.
  expect number(tab, "#picture .layer-tree .lights circle:first-child", "r").is_near(50.0, 0.1)
}
