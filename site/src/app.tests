import test_tabs { BrowserTab, css, open_tab }
import ./reading { caption, number, numbers }
import ./steps { drag_in, say, set_distance, set_focal_length, set_focus }

with test_tabs

test "the picture scales and blurs each thing by its own distance" {
  tab = open_tab("/")

  // The sensor is 3000/29 mm behind the lens, and its 36 mm are drawn 600 units wide.
  for (name, distance, microns) in [
    ("flower", 2300.0, 525.0), ("subject", 3000.0, 0.0), ("tree", 9000.0, 1150.0),
  ] {
    scale = numbers(tab, "#picture .layer-{name} .paint", "transform")[0]
    expect scale.is_near(3000.0 / 29.0 / distance * 600.0 / 36.0, 1e-6)
    softness = number(tab, "#picture .layer-{name} filter:first-child > *", "stdDeviation")
    expect softness.is_near(microns / 60.0 / 4.0, 1e-6)
  }

  // A bulb's disc covers 100 mm of the tree: the 50 mm opening, seen from twice as far.
  expect number(tab, "#picture .layer-tree .lights circle:first-child", "r").is_near(50.0, 0.1)
}

test "the page fits a phone, with a saying open" {
  tab = open_tab("/")
  tab.resize(each(320, 390), 800)
  say(tab, :big_sensor, "True")
  expect not tab.overflows_horizontally(css("html"))
}

test "the picture stays in view while the essay's buttons are used" {
  tab = open_tab("/")
  tab.resize(each(390, 1280), 720)
  tab.click("Walk back to 6 m")
  picture = tab.bounding_box(css("#picture .photo"))
  expect picture.y >= 0.0 and picture.y + picture.height <= 720.0
}

// Whether the control that has the focus is in the window, and clear of the picture.
fn is_focus_in_sight(tab: BrowserTab, window_height: Int) -> Bool {
  focused = tab.bounding_box(css(":focus"))
  0.0 <= focused.y + focused.height / 2.0 <= F64(window_height)
    and not focused.overlaps(tab.bounding_box(css("#picture")))
}

test "going back to a slider in a narrow window brings it out from under the picture" {
  tab = open_tab("/")
  tab.resize(800, 800)
  tab.focus("Walk back to 6 m")
  for _ in 0..17 { tab.press("shift+tab") }
  expect tab.is_focused("Sensor") and is_focus_in_sight(tab, 800)
}

test "Tab never goes to a control that can't be seen, in either direction" {
  set_time_limit(120s)
  (width, height) = each((390, 600), (800, 800), (960, 1080), (1280, 600))
  tab = open_tab("/")
  tab.resize(width, height)
  tab.focus("The lens")
  for (key, last) in [("tab", "Walk back to 6 m"), ("shift+tab", "The lens")] {
    while not tab.is_focused(last) {
      tab.press(key)
      expect is_focus_in_sight(tab, height)
    }
  }
}

test "a slider stays where it is while the figures above it change" {
  tab = open_tab("/")
  tab.resize(each(390, 1024, 1280), 2000)
  before = tab.bounding_box("Focus")
  set_focal_length(tab, 200)
  expect tab.bounding_box("Focus") == before
  set_focus(tab, 0.4)
  expect tab.bounding_box("Focus") == before
  for meters in [7.0, 1.1] {
    set_distance(tab, meters)
    expect tab.bounding_box("Focus") == before
  }
}

test "the longest caption takes no more room than the first" {
  (width, height) = each((320, 600), (390, 800), (1024, 768), (1280, 600), (1366, 768))
  tab = open_tab("/")
  tab.resize(width, height)
  before = tab.bounding_box(css("#picture")).height
  drag_in(tab, "#garden", (128.0, 150.0), (600.0, 150.0))
  expect caption(tab).ends_with("overlaps the tree, and Mabel overlaps the tree.")
  expect tab.bounding_box(css("#picture")).height == before
}

test "nothing that a restless reader does breaks the page" {
  set_time_limit(120s)
  open_tab("/").run_random_steps(40)
}
