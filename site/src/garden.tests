import test_tabs { css, open_tab }
import ./reading { distances, labels, number, numbers, settings, walk_figures }
import ./steps { drag_in, set_distance, set_focal_length, set_focus, set_limit, set_opening }

with test_tabs

// A meter is 56 units. At first the tree is at 128, Mabel at 464 and the camera at 632.
test "the green band covers the sharp distances, and the wedge what the picture takes in" {
  tab = open_tab("/")
  expect tab.has_text(
    css("#zone"),
    "Sharp from 2.949 m to 3.053 m, so the depth of field is 10.4 cm.",
  )
  expect number(tab, ".zone", "x").is_near(632.0 - 3.053 * 56.0, 1e-6)
  expect number(tab, ".zone", "width").is_near(0.104 * 56.0, 1e-6)
  wedge = numbers(tab, ".view", "points")
  expect ((wedge[5] - wedge[3]) / wedge[0]).is_near(24.0 * 29.0 / 3000.0, 1e-6)

  set_focal_length(tab, 24)
  set_opening(tab, 22.0)
  expect tab.has_text(
    css("#zone"),
    "Sharp from 0.681 m to the horizon, so the depth of field is endless.",
  )
  expect number(tab, ".zone", "x") == 0.0 and labels(tab) == "sharp sharp sharp"
}

test "the green band and both figures for the depth follow the reader's limit" {
  tab = open_tab("/")
  set_limit(tab, 100)

  // The true ends are 3 m / 1.058 and 3 m / 0.942.
  expect tab.has_text(
    css("#zone"),
    "Sharp from 2.836 m to 3.184 m, so the depth of field is 34.8 cm.",
  )
  expect number(tab, ".zone", "x").is_near(632.0 - 3.184 * 56.0, 1e-6)
  expect number(tab, ".zone", "width").is_near(0.348 * 56.0, 1e-6)
  expect walk_figures(tab) == ["1,150 µm", "10.0 cm", "34.8 cm"]
}

test "a zone that's too thin to measure is under 2 mm deep, and a thicker one has its figure" {
  tab = open_tab("/")
  set_focus(tab, 0.4)
  expect tab.has_text(
    css("#zone"),
    "Sharp from 0.4 m to 0.4 m, so the depth of field is under 2 mm.",
  )
  expect walk_figures(tab).last() == "under 2 mm"

  set_opening(tab, 4.0)
  expect settings(tab) == "0.4 m | f/4 | 30 µm | 3 m | 100 mm | Full frame"
  expect tab.has_text(
    css("#zone"),
    "Sharp from 0.399 m to 0.401 m, so the depth of field is 0.2 cm.",
  )
  expect walk_figures(tab).last() == "0.2 cm"
}

test "the focus can be dragged to the tree, and the tree dragged out of it" {
  tab = open_tab("/")
  drag_in(tab, "#garden", (464.0, 16.0), (128.0, 16.0))
  expect labels(tab) == "sharp blurred blurred"
  drag_in(tab, "#garden", (128.0, 150.0), (240.0, 150.0))
  expect tab.texts(css(".readout.thing-tree")) == ["Tree blurred 161 µm circle, 7 m away"]
}

test "a mouse drags a thing at once, even if it sets off upward" {
  tab = open_tab("/")
  tab.resize(1280, 720)
  up = 60.0 * width / tab.bounding_box(css("#garden")).width
  tab.point_at(css("#garden"), 128.0, 150.0)
  tab.pointer_down()
  tab.point_at(css("#garden"), 128.0, 150.0 - up)
  expect distances(tab) == [9.0, 3.0, 2.3]
  tab.point_at(css("#garden"), 184.0, 150.0 - up)
  expect distances(tab) == [8.0, 3.0, 2.3]
}

test "Mabel can be dragged back from beside the hollyhock" {
  tab = open_tab("/")
  drag_in(tab, "#garden", (464.0, 101.0), (600.0, 101.0))
  expect distances(tab) == [9.0, 2.4, 2.3]
  drag_in(tab, "#garden", (497.6, 101.0), (464.0, 101.0))
  expect distances(tab) == [9.0, 3.0, 2.3]
}

test "a drag moves the thing that's seen under the pointer, however near the others are" {
  set_time_limit(120s)
  gap = each(0.2, 0.3, 0.6)
  tab = open_tab("/")
  drag_in(tab, "#garden", (503.0, 127.0), (464.0 + 56.0 * gap, 127.0))
  drag_in(tab, "#garden", (128.0, 150.0), (464.0 - 56.0 * gap, 150.0))

  // These heights are those of the tree's crown, Mabel's beret and the lowest bloom.
  taken = each(0..3)
  places = [(3.0 + gap, 101.0), (3.0, 101.0), (3.0 - gap, 127.0)]
  (x, y) = (632.0 - 56.0 * places[taken].0, places[taken].1)
  drag_in(tab, "#garden", (x, y), (x - 5.6, y))
  for i, distance in distances(tab) {
    expect (distance - places[i].0).is_near(if i == taken { 0.1 } else { 0.0 }, 1e-9)
  }
}

test "a thin thing can be taken from just beside it" {
  tab = open_tab("/")
  drag_in(tab, "#garden", (518.0, 180.0), (574.0, 180.0))
  drag_in(tab, "#garden", (180.0, 180.0), (236.0, 180.0))
  expect distances(tab) == [8.0, 3.0, 1.3]
}

test "the photographer walks while the garden stays still, and stops at its ends" {
  tab = open_tab("/")
  tab.point_at(css("#garden"), 650.0, 150.0)
  tab.pointer_down()
  for (x, distance) in [(899.0, "7 m"), (100.0, "1.1 m"), (762.0, "5 m")] {
    tab.point_at(css("#garden"), x, 150.0)
    expect settings(tab) == "{distance} | f/2 | 30 µm | {distance} | 100 mm | Full frame"
    expect numbers(tab, "#garden .handle-subject[role=slider]", "transform")[0].is_near(464.0, 1e-6)
  }
}

test "Left and Right move each handle in the garden the way that they point" {
  tab = open_tab("/")
  for name in ["focus", "tree", "subject", "flower", "walk"] {
    handle = "#garden .handle-{name}[role=slider]"
    for (key, step) in [("right", 5.6), ("left", -5.6)] {
      before = numbers(tab, handle, "transform")[0]
      tab.press_in(css(handle), key)
      expect numbers(tab, handle, "transform")[0].is_near(before + step, 1e-6)
    }
  }
}

test "an arrow key moves nothing while Alt, Ctrl or Meta is held" {
  tab = open_tab("/")
  for held in ["alt", "ctrl", "meta"] {
    tab.press_in("Move the tree", "{held}+up")
    expect distances(tab) == [9.0, 3.0, 2.3]
  }

  tab.press_in("Move the tree", "up")
  expect distances(tab) == [9.1, 3.0, 2.3]
}

test "the ruler counts meters from the camera" {
  tab = open_tab("/")
  set_distance(tab, 5.0)
  mark = tab.attribute(css("#garden text", text: "5 m"), "x")?.to_float() else panic("no mark")
  expect mark.is_near(464.0, 1e-6)
}

test "a tree that's brought right up to Mabel goes behind the hollyhock too" {
  tab = open_tab("/")
  drag_in(tab, "#garden", (128.0, 150.0), (600.0, 150.0))
  expect tab.has_text(css("#picture"), "the hollyhock overlaps the tree")
}

test "no zoom changes the caption, even when all three things overlap" {
  tab = open_tab("/")
  drag_in(tab, "#garden", (128.0, 150.0), (600.0, 150.0))
  for focal_length in 24..=200 by 16 {
    set_focal_length(tab, focal_length)
    expect settings(tab) == "3 m | f/2 | 30 µm | 3 m | {focal_length} mm | Full frame"
    expect tab.texts(css("#picture figcaption")) == [
      "From here, in or out of frame, the hollyhock overlaps Mabel, "
        + "and the hollyhock overlaps the tree, and Mabel overlaps the tree.",
    ]
  }
}
