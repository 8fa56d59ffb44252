import ./shot { Viewpoint, portrait }

test "a walk with the framing kept changes the focus and the opening too" {
  changed = differences(portrait(50, 20, 1500), portrait(200, 20, 6000))
  expect changed == [:focal_length, :distance, :focus, :opening]
}

test "moving only the hollyhock, or only the tree, is listed" {
  a = portrait(50, 20, 1500)
  expect differences(a, Shot { ..a, viewpoint: Viewpoint { ..a.viewpoint, flower: 900 } })
    == [:flower_gap]
  expect differences(a, Shot { ..a, viewpoint: Viewpoint { ..a.viewpoint, tree: 2000 } })
    == [:tree_gap]
}

test "a setting that differs is written differently" (a: Shot, b: Shot) {
  for change in changes(a, b) { expect change.a != change.b }
  for setting in differences(a, b) {
    if setting is not :opening | :framing { expect setting.reading(a) != setting.reading(b) }
  }
}

test "openings that differ by less than a tenth of a millimeter are written differently" {
  (a, b) = (portrait(100, 45, 3000), portrait(71, 32, 3000))
  expect differences(a, b).has(:opening)
  expect Setting.opening.reading(a) == "22.222 mm" and Setting.opening.reading(b) == "22.187 mm"
}

test "views that differ by less than a millimeter get a row" {
  // These are 1,234.59 and 1,234.40 mm wide.
  (a, b) = (portrait(85, 18, 3000), portrait(135, 28, 4764))
  setting = "View's width at Mabel"
  expect changes(a, b).last() == Change { setting, a: "1.234 m", b: "a shade narrower" }
  expect changes(b, a).last() == Change { setting, a: "1.234 m", b: "a shade wider" }
  expect not constants(a, b).has(:framing)
}

test "openings that differ by less than a micron get a row" {
  // These are 8,450.70 and 8,450.00 µm wide.
  (a, b) = (portrait(60, 71, 3000), portrait(169, 200, 3000))
  setting = "Opening's width"
  expect changes(a, b).has(Change { setting, a: "8.45 mm", b: "a shade narrower" })
  expect changes(b, a).has(Change { setting, a: "8.45 mm", b: "a shade wider" })
}

test "widths that are exactly equal are constant, even if they can't be written exactly" {
  expect constants(portrait(50, 30, 3000), portrait(100, 60, 3000)).has(:opening)
  expect constants(portrait(70, 20, 3000), portrait(140, 20, 6000)).has(:framing)
}
