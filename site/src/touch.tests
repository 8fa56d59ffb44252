// Tests of scrolling and dragging with a finger. Points are in pixels from the window's corner.
import test_tabs { BoundingBox, BrowserTab, css, open_blank_tab }
import ./reading { settings }

with test_tabs

const first_portrait = "3 m | f/2 | 30 µm | 3 m | 100 mm | Full frame"

fn open_phone(width: Int = 390, height: Int = 844) -> BrowserTab {
  tab = open_blank_tab()
  tab.add_touch_screen()
  tab.resize(width, height)
  tab.visit("/")
  tab
}

fn scrolled(tab: BrowserTab) -> F64 { -tab.bounding_box(css("main")).y }

// Turns the wheel until the target is below the picture, with room to swipe. Gives where it is.
fn bring_in(tab: BrowserTab, target: Str) -> BoundingBox {
  tab.scroll_by(css("html"), 0.0, tab.bounding_box(target).y - 450.0)
  tab.bounding_box(target)
}

// The point that's these shares of the way across a box and down it.
fn within(box: BoundingBox, across: F64, down: F64 = 0.5) -> (F64, F64) {
  (box.x + across * box.width, box.y + down * box.height)
}

// Puts a finger down, makes each of these moves, and lifts it. Gives how far the page scrolled.
fn swipe(tab: BrowserTab, from: (F64, F64), moves: [(F64, F64)]) -> F64 {
  before = scrolled(tab)
  var x = from.0, y = from.1
  tab.finger_down(css("main"), x, y + before)
  for (right, down) in moves {
    x += right
    y += down
    tab.finger_move(css("main"), x, y + scrolled(tab))
  }

  tab.finger_up()
  scrolled(tab) - before
}

test "swipes up the middle of a phone reach the foot of the page, and swipes down the title" {
  set_time_limit(120s)
  (width, height) = each((667, 375), (844, 390), (390, 844))
  tab = open_phone(width, height)
  (x, y) = (F64(width) / 2.0, F64(height) / 2.0)
  foot = tab.bounding_box(css("main")).height - F64(height)
  while scrolled(tab) < foot - 1.0 { expect swipe(tab, (x, y + 100.0), [(0.0, -200.0)]) > 0.0 }
  while scrolled(tab) > 0.0 { expect swipe(tab, (x, y - 100.0), [(0.0, 200.0)]) < 0.0 }
  expect settings(tab) == first_portrait
}

test "a swipe scrolls from anywhere on the workbench, except the opening's knob" {
  set_time_limit(120s)
  tab = open_phone()
  parts = tab.count(css(".workbench > *"))
  part = css(".workbench > :nth-child({each(1..=parts)})")
  for across in [0.05, 0.16, 0.38, 0.57, 0.85] {
    for down in [0.06, 0.25, 0.45, 0.68] {
      (x, y) = within(bring_in(tab, part), across, down)
      finger = BoundingBox { x, y, width: 1.0, height: 1.0 }
      is_on_knob = finger.overlaps(tab.bounding_box(css(".handle-opening .knob")))
      expect (swipe(tab, (x, y), [(0.0, -60.0)]) > 0.0) == not is_on_knob
    }
  }
}

test "the opening's knob is dragged up without scrolling the page" {
  tab = open_phone()
  knob = within(tab.bounding_box(css(".handle-opening .knob")), 0.5)
  expect swipe(tab, knob, [(0.0, -150.0)]) == 0.0
  expect settings(tab) == "3 m | f/22 | 30 µm | 3 m | 100 mm | Full frame"
}
