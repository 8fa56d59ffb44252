import test_tabs { BrowserTab, css, open_blank_tab, open_tab, wait }
import ./names { own, same_size }
import ./reading { changes, distances, findings, number, numbers, settings, walk_figures }
import ./sayings { Saying }
import ./steps {
  say, set_distance, set_focal_length, set_focus, set_lens, set_limit, set_notch, set_sensor,
}

with test_tabs

// Her 85 mm at f/1.8 and his 135 mm at f/2.8, from the same spot.
pub fn keep_from_one_spot(tab: BrowserTab) {
  set_lens(tab, 85, 1.8)
  tab.click("Keep as A")
  set_lens(tab, 135, 2.8)
  tab.click("Keep as B")
}

pub fn expect_one_spot(tab: BrowserTab, section: Str) {
  expect changes(tab, section) == [
    "Focal length 85 mm 135 mm",
    "F-number f/1.8 f/2.8",
    "Opening's width 47.222 mm 48.214 mm",
    "View's width at Mabel 1.234 m 0.764 m",
  ]
  expect tab.texts(css("{section} .constants li")) == [
    "Distance to Mabel: 3 m", "Focus: 3 m", "Hollyhock to Mabel: 0.7 m", "Mabel to tree: 6 m",
    "Sensor: Full frame", "Blur limit: 30 µm",
  ]
  expect findings(tab, section) == [
    "918 µm, 1,515 µm, More in B",
    "2.6%, 4.2%, More in B",
    "9.4 cm, 9.6 cm, About the same",
    "12.9 cm, 7.9 cm, More in A",
    "59%, 59%, About the same",
  ]
}

// The same two lenses, with a walk between them that keeps Mabel's size.
pub fn keep_with_one_framing(tab: BrowserTab) {
  set_lens(tab, 85, 1.8)
  tab.click("Keep as A")
  tab.click(same_size)
  set_lens(tab, 135, 2.8)
  tab.click("Keep as B")
}

pub fn expect_one_framing(tab: BrowserTab, section: Str) {
  expect changes(tab, section) == [
    "Focal length 85 mm 135 mm",
    "F-number f/1.8 f/2.8",
    "Distance to Mabel 3 m 4.764 m",
    "Focus 3 m 4.764 m",
    "Opening's width 47.222 mm 48.214 mm",
    "View's width at Mabel 1.234 m a shade narrower",
  ]
  expect tab.count(css("{section} .constants li")) == 4
  expect findings(tab, section) == [
    "918 µm, 784 µm, More in A",
    "2.6%, 2.2%, More in A",
    "9.4 cm, 6.1 cm, More in A",
    "12.9 cm, 20.2 cm, More in B",
    "59%, 79%, More in B",
  ]
}

fn missing(tab: BrowserTab) -> List<Text> { tab.texts(css(".missing b")) }

test "the example in README.md runs as it's shown" {
  tab = open_tab("/")
  for button in [
    "Walk in to 1.5 m", "Keep as A", "Walk back to 6 m", "Keep as B", "See your pair",
  ] {
    tab.click(button)
  }

  expect tab.is_focused(css(own)) and changes(tab, own)[0] == "Focal length 50 mm 200 mm"
  expect tab.texts(css("{own} .figures tr")) == [
    "Figure A B Verdict",
    "The tree's blur circle 690 µm 1,725 µm More in B",
    "That circle against the picture's width 1.9% 4.8% More in B",
    "How much tree a circle covers 10.0 cm 10.0 cm About the same",
    "Depth of field 10.4 cm 10.3 cm About the same",
    "The tree's height against Mabel's 36% 89% More in B",
  ]
}

test "two lenses are compared from one spot" {
  tab = open_tab("/")
  keep_from_one_spot(tab)
  expect_one_spot(tab, own)
  expect tab.texts(css("{own} .figures td:first-child")) == [
    "The tree's blur circle",
    "That circle against the picture's width",
    "How much tree a circle covers",
    "Depth of field",
    "The tree's height against Mabel's",
  ]
  expect tab.texts(css("{own} .sharp-things")) == [
    "The green zone is 2.937 m to 3.066 m, so only Mabel is sharp.",
    "The green zone is 2.961 m to 3.04 m, so only Mabel is sharp.",
  ]

  // Each picture is painted with its own lens.
  for (place, view_width) in [(1, 36.0 * 2915.0 / 85.0), (2, 764.0)] {
    layer = "{own} figure:nth-child({place}) .layer-subject .paint"
    expect numbers(tab, layer, "transform")[0].is_near(600.0 / view_width, 1e-6)
  }
}

test "two lenses are compared with Mabel kept the same size, and then swapped" {
  tab = open_tab("/")
  keep_with_one_framing(tab)
  expect_one_framing(tab, own)
  tab.press_in("Swap A and B", "enter")
  expect changes(tab, own).last() == "View's width at Mabel 1.234 m a shade wider"
  expect findings(tab, own) == [
    "784 µm, 918 µm, More in B",
    "2.2%, 2.6%, More in B",
    "6.1 cm, 9.4 cm, More in B",
    "20.2 cm, 12.9 cm, More in A",
    "79%, 59%, More in A",
  ]
  tab.press("enter")
  expect_one_framing(tab, own)
}

test "nothing differs between a picture and itself, until one letter is replaced" {
  tab = open_tab("/")
  tab.click("Keep as A")
  tab.click("Keep as B")
  expect tab.is_visible("Nothing differs.") and tab.count(css("{own} .constants li")) == 10
  expect findings(tab, own).count(line => line.ends_with(", About the same")) == 5
  set_sensor(tab, :half)
  tab.click("Keep as B")
  expect not tab.is_visible("Nothing differs.")
  expect findings(tab, own)[..2] == ["1,150 µm, 1,150 µm, About the same", "3.2%, 6.4%, More in B"]
}

// These are 5.05, 5.15, 5.25 and 5.35 cm. Only the third is exact in a float.
test "an exact half of how much tree is covered reads the same in the essay and in her pair" {
  (a, b, in_a, in_b) = each((101, 103, "5.0 cm", "5.2 cm"), (105, 107, "5.3 cm", "5.3 cm"))
  tab = open_tab("/")
  set_lens(tab, a, 4.0)
  tab.click("Keep as A")
  expect walk_figures(tab)[1] == in_a
  set_focal_length(tab, b)
  tab.click("Keep as B")
  expect walk_figures(tab)[1] == in_b
  expect findings(tab, own)[2] == "{in_a}, {in_b}, About the same"
}

test "the figures are right for a focus that's beyond the tree, or on it" {
  tab = open_tab("/")
  set_focus(tab, 10.0)
  expect walk_figures(tab) == ["57 µm", "0.5 cm", "1.191 m"]
  tab.click("Keep as A")
  set_sensor(tab, :crop)
  set_focus(tab, 9.0)
  tab.click("Keep as B")
  expect findings(tab, own) == [
    "57 µm, 0 µm, More in A",
    "0.2%, 0.0%, More in A",
    "0.5 cm, 0.0 cm, More in A",
    "1.191 m, 96.3 cm, More in A",
    "59%, 59%, About the same",
  ]
}

test "the section says which letters are missing" {
  (letter, other) = each(("A", "B"), ("B", "A"))
  tab = open_tab("/")
  expect missing(tab) == ["A and B are missing."]
  tab.click("Keep as {letter}")
  expect missing(tab) == ["{other} is missing."] and tab.count(css(".pair")) == 0
  tab.click("Keep as {other}")
  expect missing(tab).is_empty() and tab.count(css(".pair")) == 1
}

test "a picture that's kept during a move is the one that the move ends on" {
  tab = open_tab("/")
  tab.click("Narrow to f/22")
  wait(450ms)
  tab.click("Keep as A")
  expect not settings(tab).contains("f/22")
  wait(1s)
  expect settings(tab).contains("f/22") and missing(tab) == ["B is missing."]
  tab.click("Reset the camera")
  tab.reload()
  tab.click("Keep as B")
  expect changes(tab, own)[0] == "F-number f/22 f/2"
  tab.click("Clear my pair")
  tab.reload()
  expect missing(tab) == ["A and B are missing."]
}

test "a move that she has stopped is kept where it stopped" {
  tab = open_tab("/")
  tab.click("Narrow to f/22")
  wait(450ms)
  set_limit(tab, 5)
  stopped = tab.texts(css(".slider b"))[1]
  tab.click("Keep as A")
  tab.click("Reset the camera")
  tab.click("Keep as B")
  expect stopped != "f/22" and changes(tab, own)[0] == "F-number {stopped} f/2"
}

test "she's told what was kept, and the keyboard takes her to it, to the camera and back" {
  set_time_limit(120s)
  tab = open_tab("/")
  tab.resize(each(390, 1280), 720)
  set_lens(tab, 85, 1.8)
  tab.press_in("Keep as A", "enter")
  expect tab.texts(css(".keeping [role=status]")) == ["Kept as A. See your pair"]
  tab.click("Reset the camera")
  tab.press_in("Keep as B", "enter")
  expect tab.texts(css(".keeping [role=status]")) == ["Kept as B. See your pair"]
  tab.press("tab")
  tab.press("enter")
  expect tab.is_focused(css(own)) and 0.0 <= tab.bounding_box(css(own)).y < 100.0
  tab.press_in("Try A on your camera", "enter")
  expect settings(tab) == "3 m | f/1.8 | 30 µm | 3 m | 85 mm | Full frame"
  tab.click("Back to your pair")
  expect tab.is_focused(css(own)) and 0.0 <= tab.bounding_box(css(own)).y < 100.0
}

test "the buttons fit under the sliders on a laptop's screen" {
  (width, height) = each((1024, 768), (1280, 720), (1366, 768), (1920, 1080))
  tab = open_tab("/")
  tab.resize(width, height)
  button = tab.bounding_box("Keep as B")
  expect button.y + button.height <= F64(height)
}

test "her pair outlasts her answers" {
  tab = open_tab("/")
  keep_from_one_spot(tab)
  say(tab, :thirds, "True")
  tab.click("Clear my answers")
  tab.reload()
  expect_one_spot(tab, own)
}

test "a tab that hasn't heard of another's A doesn't lose it" {
  (one, other) = (open_tab("/", browser: "one"), open_tab("/", browser: "other"))
  set_lens(one, 85, 1.8)
  one.click("Keep as A")
  set_lens(other, 135, 2.8)
  other.store(:local, "pair", one.stored(:local, "pair"), is_heard: false)
  other.click("Keep as B")
  expect_one_spot(other, own)
}

test "a saved picture that the camera couldn't take isn't shown" {
  tab = open_tab("/")
  keep_from_one_spot(tab)
  saved = tab.stored(:local, "pair") else panic("nothing was saved")
  tab.store(:local, "pair", saved.replace("135", "201"))
  tab.reload()
  expect missing(tab) == ["A and B are missing."]
}

test "a pair can still be compared when nothing can be saved" {
  tab = open_tab("/")
  tab.set_storage_full(true)
  keep_from_one_spot(tab)
  expect_one_spot(tab, own)
}

test "no figure is cut off, even when they're at their widest" {
  set_time_limit(120s)
  tab = open_tab("/")
  tab.resize(each(320, 390, 660, 1000), 800)
  keep_with_one_framing(tab)
  expect not tab.overflows_horizontally(css("html, {own} div:has(> table), {own} td"))
  tab.click("Reset the camera")
  set_lens(tab, 200, 1.4)
  set_focus(tab, 0.4)
  tab.click("Keep as A")
  tab.click("Keep as B")
  expect findings(tab, own)[0] == "136,508 µm, 136,508 µm, About the same"
  expect not tab.overflows_horizontally(css("html, {own} div:has(> table), {own} td"))
}

test "both strips make room for a tree at the far end of the garden" {
  tab = open_tab("/")
  tab.click("Keep as A")
  set_distance(tab, 7.0)
  for _ in 0..10 { tab.press_in("Light from the tree", "left") }
  tab.click("Keep as B")
  expect distances(tab)[..2] == [14.0, 7.0]

  // A meter is now 27 units, leftward from the camera at 384.
  for (place, thing, meters) in [(1, "tree", 9.0), (2, "tree", 14.0), (2, "subject", 7.0)] {
    dot = "{own} figure:nth-child({place}) .strip .thing-{thing}"
    expect number(tab, dot, "cx").is_near(384.0 - 27.0 * meters, 1e-6)
  }
}

test "half a pair can be cleared, and the focus stays in the section" {
  tab = open_tab("/")
  tab.click("Keep as B")
  expect tab.is_visible("Kept as B.")
  tab.press_in("Clear my pair", "enter")
  expect missing(tab) == ["A and B are missing."] and tab.is_focused(css(own))
  expect not tab.is_visible("Kept as B.")
}

test "a saying's pair replaces hers" {
  tab = open_tab("/")
  keep_from_one_spot(tab)
  camera = settings(tab)
  say(tab, :long_lens, "True")
  tab.click("Same framing and f-number")
  tab.click("Make this my pair")
  expect tab.texts(css("{own} .constants li")).has("View's width at Mabel: 1.044 m")
  expect findings(tab, own) == [
    "690 µm, 1,725 µm, More in B",
    "1.9%, 4.8%, More in B",
    "10.0 cm, 10.0 cm, About the same",
    "10.4 cm, 10.3 cm, About the same",
    "36%, 89%, More in B",
  ]
  expect settings(tab) == camera
  tab.click("Go to your pair")
  expect tab.is_focused(css(own))
}

test "each of the sayings' pairs lists the same settings once it's hers" {
  set_time_limit(120s)
  saying = Saying.all[each(0..Saying.all.size)]
  card = "#saying-{saying.name}"
  tab = open_tab("/")
  say(tab, saying, "True")
  for place in 1..=saying.trials().size {
    tab.click(css("[role=tab]:nth-child({place})"))
    tab.click("Make this my pair")
    for part in [".ledger", ".sharp-things"] {
      expect tab.texts(css("{own} {part}")) == tab.texts(css("{card} {part}"))
    }
  }
}

test "a pair with nothing in common says so" {
  tab = open_tab("/")
  tab.click("Keep as A")
  set_lens(tab, 50, 8.0)
  for slider in ["Distance to Mabel", "Blur limit", "Sensor"] { set_notch(tab, slider, 1) }
  for thing in ["the tree", "the hollyhock"] { tab.press_in("Light from {thing}", "left") }
  tab.click("Keep as B")
  expect changes(tab, own).size == 10 and tab.is_visible("Nothing is held constant.")
}
