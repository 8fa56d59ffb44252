import ./shot { Viewpoint, portrait }

test "a walk with the framing kept changes the focus and the opening too" {
  changed = differences(portrait(50, 20, 1500), portrait(200, 20, 6000))
  expect changed == [:focal_length, :distance, :focus, :opening]
}

test "moving only the hollyhock, or only the tree, is listed" {
  a = portrait(50, 20, 1500)
  expect differences(a, Shot { ..a, viewpoint: Viewpoint { ..a.viewpoint, flower: 900 } })
    == [:flower_gap]
  expect differences(a, Shot { ..a, viewpoint: Viewpoint { ..a.viewpoint, tree: 2000 } })
    == [:tree_gap]
}

test "a setting that differs is written differently" (a: Shot, b: Shot) {
  for setting in differences(a, b) { expect setting.reading(a) != setting.reading(b) }
}

test "openings that differ by less than a tenth of a millimeter are written differently" {
  (a, b) = (portrait(100, 45, 3000), portrait(71, 32, 3000))
  expect differences(a, b).has(:opening)
  expect Setting.opening.reading(a) == "22.222 mm" and Setting.opening.reading(b) == "22.187 mm"
}
