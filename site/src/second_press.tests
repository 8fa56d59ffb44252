// Tests of pressing again where one of a shared pair's buttons was. `close`, in shared_pair.stet,
// says why that's harmless.
import test_tabs { BoundingBox, BrowserTab, css, open_blank_tab, wait }
import ./link
import ./names { own, shared }
import ./reading { changes }
import ./shot
import ./steps { set_opening }

with test_tabs

const his_link = "/#{link.write(shot.portrait(50, 40, 3000), shot.portrait(50, 110, 3000))}"

table Exit | address: Text            | button: Str {
  close    | his_link                 | "Close"
  refused  | his_link.first_bytes(30) | "Close"
  adopt    | his_link                 | "Make this my pair"
}

fn open_with_her_pair(width: Int, height: Int, is_touch: Bool) -> BrowserTab {
  tab = open_blank_tab()
  if is_touch { tab.add_touch_screen() }
  tab.resize(width, height)
  tab.visit("/")
  tab.click("Keep as A")
  set_opening(tab, 8.0)
  tab.click("Keep as B")
  tab
}

// Presses whatever is at a point of the window.
fn press_at(tab: BrowserTab, x: F64, y: F64, is_touch: Bool) {
  page = tab.bounding_box(css("main"))
  if is_touch {
    tab.finger_down(css("main"), x - page.x, y - page.y)
    tab.finger_up()
  } else {
    tab.point_at(css("main"), x - page.x, y - page.y)
    tab.pointer_down()
    tab.pointer_up()
  }
}

test "pressing again where a shared pair's button was leaves her pair alone, however late" {
  set_time_limit(120s)
  (width, height, is_touch) = each((1280, 720, false), (820, 1180, true), (390, 844, true))
  exit = each(Exit.close, Exit.refused, Exit.adopt)
  hers = if exit == :adopt { "F-number f/4 f/11" } else { "F-number f/2 f/8" }
  tab = open_with_her_pair(width, height, is_touch)
  for across in [0.05, 0.5, 0.95] {
    tab.visit(exit.address)
    button = tab.bounding_box(exit.button)
    for pause in [1s, 5s, 1s] {
      press_at(tab, button.x + across * button.width, button.y + button.height / 2.0, is_touch)
      wait(pause)
      expect tab.count(css(shared)) == 0 and changes(tab, own).first() == hers
    }
  }

  tab.reload()
  expect changes(tab, own).first() == hers

  // A press that's aimed at one of her own buttons works the first time.
  tab.visit(exit.address)
  for button in [exit.button, "Swap A and B", "Clear my pair"] {
    box = tab.bounding_box(button)
    press_at(tab, box.x + box.width / 2.0, box.y + box.height / 2.0, is_touch)
    if button == "Swap A and B" { expect changes(tab, own)[0] != hers }
  }

  expect tab.is_visible("A and B are missing.")
}

test "closing by mouse leaves the page where it is, and closing by key scrolls to her pair" {
  tab = open_with_her_pair(1280, 720, false)
  tab.visit(his_link)
  tab.scroll_by(css("html"), 0.0, -300.0)
  (page_top, section_top) = (tab.bounding_box(css("main")).y, tab.bounding_box(css(shared)).y)
  expect section_top > 300.0
  if each(true, false) {
    tab.click("Close")
    expect tab.bounding_box(css("main")).y == page_top
    expect tab.bounding_box(css(own)).y == section_top
  } else {
    tab.press_in("Close", "enter")
    expect 0.0 <= tab.bounding_box(css(own)).y < 100.0
  }

  expect tab.count(css(shared)) == 0 and tab.is_focused(css(own))
}

// A second press is never quite on the first, and the browser gives a tap to a button nearby.
fn with_slack(box: BoundingBox) -> BoundingBox {
  BoundingBox {
    x: box.x - 16.0,
    y: box.y - 16.0,
    width: box.width + 32.0,
    height: box.height + 32.0,
  }
}

// It's any control at all, since one that moved the page could bring another under a third press.
test "no control comes near where a shared pair's button was, wherever the page is scrolled to" {
  set_time_limit(120s)
  (width, height) = each(
    (280, 650),
    (320, 600),
    (390, 844),
    (520, 900),
    (667, 375),
    (820, 1180),
    (1280, 720),
    (1920, 1080),
    (1024, 1900),
  )
  is_touch = width < 1000
  tab = open_with_her_pair(width, height, is_touch)
  for is_half_a_pair in [false, true] {
    for exit in Exit.all {
      for down in [0.0, 0.4, 0.8] {
        if is_half_a_pair {
          tab.click("Clear my pair")
          tab.click("Keep as A")
        }

        tab.visit(exit.address)
        tab.scroll_by(css("html"), 0.0, -down * F64(height - 100))
        spot = tab.bounding_box(exit.button)
        press_at(tab, spot.x + spot.width / 2.0, spot.y + spot.height / 2.0, is_touch)
        expect tab.count(css(shared)) == 0
        controls = tab.bounding_boxes(css("button, input, textarea, a, [role=slider]"))
        expect controls.filter(control => control.overlaps(with_slack(spot))) == []
      }
    }
  }
}
