// Tests of scrolling and dragging with a finger. Points are in pixels from the window's corner.
import random
import test_tabs { BoundingBox, BrowserTab, css, open_blank_tab, wait }
import ./names { first_portrait, same_size, scale, slider_names }
import ./reading { distances, figure, settings }
import ./steps { set_limit, set_sensor }

with test_tabs

fn open_phone(width: Int = 390, height: Int = 844) -> BrowserTab {
  tab = open_blank_tab()
  tab.add_touch_screen()
  tab.resize(width, height)
  tab.visit("/")
  tab
}

fn scrolled(tab: BrowserTab) -> F64 { -tab.bounding_box(css("main")).y }

// Turns the wheel until the target is below the picture, with room to swipe. Gives where it is.
fn bring_in(tab: BrowserTab, target: Str, index: Int = 0) -> BoundingBox {
  tab.scroll_by(css("html"), 0.0, tab.bounding_boxes(target)[index].y - 450.0)
  tab.bounding_boxes(target)[index]
}

// The point that's these shares of the way across a box and down it.
fn within(box: BoundingBox, across: F64, down: F64 = 0.5) -> (F64, F64) {
  (box.x + across * box.width, box.y + down * box.height)
}

// The middle of a slider's thumb, which is 16 pixels wide.
fn thumb(tab: BrowserTab, slider: Str) -> (F64, F64) {
  box = bring_in(tab, slider)
  last = tab.attribute(slider, "max") else panic("{slider} has no last notch")
  share = figure(tab.value(slider)) / figure(last)
  (box.x + 8.0 + share * (box.width - 16.0), box.y + box.height / 2.0)
}

// Puts a finger down, makes each of these moves, and lifts it. Gives how far the page scrolled.
fn swipe(tab: BrowserTab, from: (F64, F64), moves: [(F64, F64)]) -> F64 {
  before = scrolled(tab)
  width = tab.bounding_box(css("main")).width
  var x = from.0, y = from.1
  tab.finger_down(css("main"), x, y + before)
  for (right, down) in moves {
    x = (x + right).clamp(1.0, width - 1.0)  // A finger can't leave the glass.
    y += down
    tab.finger_move(css("main"), x, y + scrolled(tab))
  }

  tab.finger_up()
  scrolled(tab) - before
}

test "swipes up the middle of a phone reach the foot of the page, and swipes down the title" {
  set_time_limit(120s)
  (width, height) = each((667, 375), (844, 390), (390, 844))
  tab = open_phone(width, height)
  (x, y) = (F64(width) / 2.0, F64(height) / 2.0)
  foot = tab.bounding_box(css("main")).height - F64(height)
  while scrolled(tab) < foot - 1.0 { expect swipe(tab, (x, y + 100.0), [(0.0, -200.0)]) > 0.0 }
  while scrolled(tab) > 0.0 { expect swipe(tab, (x, y - 100.0), [(0.0, 200.0)]) < 0.0 }
  expect settings(tab) == first_portrait
}

test "a swipe scrolls from anywhere on the workbench, except the opening's knob" {
  set_time_limit(120s)
  tab = open_phone()
  parts = tab.count(css(".workbench > *"))
  part = css(".workbench > :nth-child({each(1..=parts)})")
  for across in [0.05, 0.16, 0.38, 0.57, 0.85] {
    for down in [0.06, 0.25, 0.45, 0.68] {
      (x, y) = within(bring_in(tab, part), across, down)
      finger = BoundingBox { x, y, width: 1.0, height: 1.0 }
      is_on_knob = finger.overlaps(tab.bounding_box(css(".handle-opening .knob")))
      expect (swipe(tab, (x, y), [(0.0, -60.0)]) > 0.0) == not is_on_knob
    }
  }
}

test "the opening's knob is dragged up without scrolling the page" {
  tab = open_phone()
  knob = within(tab.bounding_box(css(".handle-opening .knob")), 0.5)
  expect swipe(tab, knob, [(0.0, -150.0)]) == 0.0
  expect settings(tab) == "3 m | f/22 | 30 µm | 3 m | 100 mm | Full frame"
}

fn expect_first_portrait_with_both_switches(tab: BrowserTab) {
  expect settings(tab) == first_portrait and distances(tab) == [9.0, 3.0, 2.3]
  expect tab.is_checked(scale) and tab.is_checked(same_size)
}

test "a swipe up from a slider's track or thumb only scrolls" {
  set_time_limit(120s)
  tab = open_phone()
  for switch in [scale, same_size] { tab.click(switch) }
  for slider in slider_names {
    expect swipe(tab, within(bring_in(tab, slider), 0.7), [(0.0, -150.0)]) > 0.0
    expect swipe(tab, thumb(tab, slider), [(0.0, -150.0)]) > 0.0
    expect_first_portrait_with_both_switches(tab)
  }
}

test "a swipe up from a handle only scrolls, though it drifts to the right" {
  set_time_limit(120s)
  tab = open_phone()
  for switch in [scale, same_size] { tab.click(switch) }
  for (handle, across, down) in [
    ("The lens", 0.5, 0.07), ("Light from the hollyhock", 0.5, 0.5), ("Light from Mabel", 0.5, 0.5),
    ("Light from the tree", 0.5, 0.5), ("The plane of focus", 0.5, 0.5),
    ("Move the hollyhock", 0.5, 0.5), ("Move Mabel", 0.5, 0.5), ("Move the tree", 0.5, 0.5),
    ("The photographer", 0.5, 0.5),
  ] {
    expect swipe(tab, within(bring_in(tab, handle), across, down), [(10.0, -150.0)]) > 0.0
    expect_first_portrait_with_both_switches(tab)
  }
}

test "a swipe from the limit's track leaves alone the limit that's being scaled from" {
  tab = open_phone()
  set_sensor(tab, :half)
  set_limit(tab, 60)
  tab.click(scale)
  set_sensor(tab, :full)
  expect swipe(tab, within(bring_in(tab, "Blur limit"), 0.5), [(0.0, -150.0)]) > 0.0
  expect settings(tab) == "3 m | f/2 | 100 µm | 3 m | 100 mm | Full frame"
  expect tab.value("Blur limit") == "95"
  set_sensor(tab, :half)
  expect settings(tab) == "3 m | f/2 | 60 µm | 3 m | 100 mm | Half size"
}

test "one of the essay's moves plays on through a swipe from a slider" {
  tab = open_phone()
  tab.set_frame_rate(10)
  tab.click("Focus on the tree")
  wait(300ms)
  expect swipe(tab, within(bring_in(tab, "Blur limit"), 0.7), [(0.0, -150.0)]) > 0.0
  expect not settings(tab).starts_with("9 m")
  wait(1s)
  expect settings(tab) == "9 m | f/2 | 30 µm | 3 m | 100 mm | Full frame"
}

test "a sideways drag moves a slider or a handle, and a tap sets a slider" {
  set_time_limit(120s)
  tab = open_phone()
  expect swipe(tab, thumb(tab, "Focal length"), [(100.0, 0.0)]) == 0.0
  expect swipe(tab, within(bring_in(tab, "Sensor"), 0.03), []) == 0.0
  expect swipe(tab, within(bring_in(tab, "Move Mabel"), 0.5), [(60.0, 0.0)]) == 0.0
  expect settings(tab) == "3 m | f/2 | 30 µm | 2.4 m | 200 mm | Half size"

  // That's 74 of the drawing's units, and each millimeter takes 0.55.
  expect swipe(tab, within(bring_in(tab, "The lens"), 0.5), [(60.0, 0.0)]) == 0.0
  expect settings(tab) == "3 m | f/2 | 30 µm | 2.4 m | 66 mm | Half size"
}

test "a finger that rests on a slider, or is interrupted, moves nothing, and the keys still work" {
  tab = open_phone()
  (x, y) = within(bring_in(tab, "Sensor"), 0.03)
  tab.finger_down(css("main"), x, y + scrolled(tab))
  wait(1s)
  expect settings(tab) == first_portrait and tab.value("Sensor") == "2"
  tab.cancel_touch()
  expect settings(tab) == first_portrait and tab.value("Sensor") == "2"

  expect swipe(tab, within(bring_in(tab, "Opening"), 0.7), [(0.0, -150.0)]) > 0.0
  tab.press_in("Opening", "right")
  expect settings(tab) == "3 m | f/2.2 | 30 µm | 3 m | 100 mm | Full frame"
}

test "a slanting swipe scrolls if it starts steeper than 45 degrees, and otherwise drags" {
  set_time_limit(120s)
  control = each("Blur limit", "Move the tree")
  tab = open_phone()
  for (moves, is_scroll) in [
    ([(10.0, 0.0), (0.0, -60.0)], true), ([(36.0, -40.0), (40.0, 0.0)], true),
    ([(40.0, -40.0), (0.0, -60.0)], false), ([(0.0, -10.0), (-40.0, 0.0)], false),
  ] {
    before = camera_state(tab)
    expect (swipe(tab, within(bring_in(tab, control), 0.5), moves) > 0.0) == is_scroll
    expect (camera_state(tab) == before) == is_scroll
  }
}

test "a nudge that's too short to scroll moves a handle, but only sideways" {
  tab = open_phone()
  for (nudge, tree) in [((3.0, -10.0), 9.0), ((9.0, 0.0), 8.6)] {
    expect swipe(tab, within(bring_in(tab, "Move the tree"), 0.5), [nudge]) == 0.0
    expect distances(tab) == [tree, 3.0, 2.3]
  }
}

// All that the workbench says, and where each slider's thumb is.
fn camera_state(tab: BrowserTab) -> (List<Text>, List<Text>, List<Bool>) {
  (
    tab.texts(css(".slider b, .readout")),
    slider_names.map(slider => tab.value(slider)),
    [scale, same_size].map(switch => tab.is_checked(switch)),
  )
}

// The controls are read from the page, so that a new one is tried too.
test "a swipe in any direction, from any control, never both scrolls and changes the camera" {
  set_time_limit(120s)
  var rng = random.new(each(1, 2, 3, 4)), scrolls = 0, drags = 0
  tab = open_phone()
  for switch in [scale, same_size] { tab.click(switch) }
  controls = css(".workbench :is(input, [role=slider])")
  for index in 0..tab.count(controls) {
    from = within(bring_in(tab, controls, index: index), 0.3 + 0.4 * rng.float())
    wobble = (F64(rng.below(21) - 10), F64(rng.below(21) - 10))
    stroke = (F64(20 * rng.below(7) - 60), F64(20 * rng.below(6) - 50))
    before = camera_state(tab)
    if swipe(tab, from, [wobble, stroke, (0.0, -30.0)]) != 0.0 {
      expect camera_state(tab) == before
      scrolls += 1
    } else if camera_state(tab) != before {
      drags += 1
    }
  }

  expect scrolls > 0 and drags > 0
}

test "a second finger that lands on a slider in the middle of a scroll leaves it alone" {
  tab = open_phone()
  _ = bring_in(tab, "Opening")
  before = scrolled(tab)
  tab.finger_down(css("main"), 5.0, before + 600.0)
  tab.finger_move(css("main"), 5.0, before + 550.0)
  tab.finger_down("Opening", 130.0, 12.0, finger: 2)
  tab.finger_up(finger: 2)
  tab.finger_up()
  expect scrolled(tab) > before and settings(tab) == first_portrait
}

test "a finger that stops the page from gliding doesn't set the slider that it lands on" {
  tab = open_phone()
  _ = bring_in(tab, "Sensor")
  expect swipe(tab, (5.0, 600.0), [(0.0, 100.0)]) < 0.0

  // A test's page doesn't glide by itself, so the wheel keeps it moving.
  for _ in 0..6 {
    tab.scroll_by(css("html"), 0.0, -20.0)
    wait(30ms)
  }

  track = within(tab.bounding_box("Sensor"), 0.03)
  expect swipe(tab, track, []) == 0.0 and settings(tab) == first_portrait
  wait(200ms)
  expect swipe(tab, track, []) == 0.0 and settings(tab).ends_with("Half size")
}
