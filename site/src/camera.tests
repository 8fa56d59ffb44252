// Tests of what happens to one of the essay's moves when the reader doesn't wait for it.
import test_tabs { BrowserTab, css, open_tab, wait }
import ./names { same_size }
import ./reading { distances, figure, settings }
import ./steps { drag_in, say, set_limit, watch }

with test_tabs

// The longest move takes two seconds, and starts and ends on a frame.
const long_enough = 3s

fn open_slow_tab() -> BrowserTab {
  tab = open_tab("/")
  tab.set_frame_rate(4)
  tab
}

// They're read from the page, so that a new one is tried too.
fn essay_buttons(tab: BrowserTab) -> List<Text> { tab.texts(css(".tries button")) }

// Presses these buttons from the first portrait, pausing after each, and says where that leaves the
// camera once it has stopped.
fn outcome(tab: BrowserTab, presses: [(Text, Duration)]) -> (Text, List<F64>, Bool) {
  tab.click("Reset the camera")
  for (button, pause) in presses {
    tab.click(button)
    wait(pause)
  }

  wait(long_enough)
  (settings(tab), distances(tab), tab.is_checked(same_size))
}

fn expect_same_as_waiting(tab: BrowserTab, presses: [(Text, Duration)]) {
  expect outcome(tab, presses) == outcome(tab, presses.map(((button, _)) => (button, long_enough)))
}

test "each of the essay's buttons can be pressed in the middle of each kind of move" {
  set_time_limit(120s)
  first = each("Focus on the tree", "Narrow to f/22", "Zoom out to 35 mm", "Walk back to 6 m")
  tab = open_slow_tab()
  expect essay_buttons(tab).size == 12
  for second in essay_buttons(tab) { expect_same_as_waiting(tab, [(first, 600ms), (second, 0s)]) }
}

test "a move that hasn't had its first frame is still finished" {
  (ended, _, _) = outcome(open_slow_tab(), [("Narrow to f/22", 0s), ("Focus on the tree", 0s)])
  expect ended == "9 m | f/22 | 30 µm | 3 m | 100 mm | Full frame"
}

test "a focus button doesn't cut the opening's move short" {
  tab = open_tab("/")
  tab.click("Narrow to f/22")
  wait(450ms)
  watch(tab, "Focus on the tree")
  expect settings(tab) == "9 m | f/22 | 30 µm | 3 m | 100 mm | Full frame"
  expect tab.texts(css(".readout"))[..2]
    == ["Tree sharp 0 µm circle, 9 m away", "Mabel blurred 103 µm circle, 3 m away"]
}

test "a focus button that's pressed during a walk finds its thing from the walk's end" {
  tab = open_tab("/")
  tab.click("Walk back to 6 m")
  wait(1s)
  watch(tab, "Focus on the tree")
  expect settings(tab) == "12 m | f/2 | 30 µm | 6 m | 200 mm | Full frame"
  expect tab.texts(css(".readout"))[..2]
    == ["Tree sharp 0 µm circle, 12 m away", "Mabel blurred 1,695 µm circle, 6 m away"]
  expect not tab.is_checked(same_size)
}

data Press { button: u8, pause: u8 }

test "where the essay's buttons leave the camera doesn't depend on their pace" (run: [Press; 5]) {
  set_time_limit(120s)
  tab = open_slow_tab()
  buttons = essay_buttons(tab)
  expect_same_as_waiting(
    tab,
    run.map(press => (buttons[Int(press.button) % buttons.size], 10ms * Int(press.pause))),
  )
}

test "a move that the reader has stopped isn't finished, even by the essay's next button" {
  set_time_limit(120s)
  tab = open_slow_tab()
  say(tab, :big_sensor, "True")
  tab.click("Narrow to f/22")
  wait(600ms)
  expect 2.0 < figure(tab.texts(css(".slider b"))[1]) < 22.0
  match each(0..7) {
    0 => set_limit(tab, 5)
    1 => drag_in(tab, "#garden", (128.0, 150.0), (240.0, 150.0))
    2 => tab.press_in("The photographer", "right")
    3 => tab.click(same_size)
    4 => tab.click("Reset the camera")
    5 => tab.click("Try A on your camera")
    else => tab.click("Try B on your camera")
  }

  stopped = settings(tab)
  wait(long_enough)
  tab.click("Focus on Mabel")
  wait(long_enough)
  expect settings(tab) == stopped and not stopped.contains("f/22")
}

test "a slider, the switch for Mabel's size or the reset button stops a walk that's under way" {
  tab = open_tab("/")
  tab.click("Walk back to 6 m")
  wait(500ms)
  match each(0..3) {
    0 => set_limit(tab, 5)
    1 => tab.click(same_size)
    else => tab.click("Reset the camera")
  }

  stopped = settings(tab)
  wait(2s)
  expect settings(tab) == stopped and not stopped.contains("200 mm")
}
