import test_tabs { BrowserTab, css, open_tab, wait }
import ./reading { number, numbers, settings }
import ./steps { say }

with test_tabs

test "a saying opens once it's judged, and the first answer stands" {
  tab = open_tab("/")
  expect tab.count(css(".pair, .verdict")) == 0 and tab.is_visible("You've judged 0 of 6.")
  say(tab, :compression, "True")
  say(tab, :compression, "True")
  expect tab.count(css(".pair .photo")) == 2 and tab.is_visible("You've judged 1 of 6.")
  expect tab.has_text(
    css(".verdict"),
    "The pictures disagree. False. To make it hold, keep your subject's size",
  )
  expect tab.is_disabled(css("#saying-compression button", text: "False"))
}

test "a comparison lists what differs, and then all the rest" {
  tab = open_tab("/")
  say(tab, :long_lens, "True")
  expect tab.has_text(css(".verdict"), "You're right. True.")
  tab.click("Same framing and opening")
  expect tab.texts(css(".ledger tbody tr")) == [
    "Focal length 50 mm 200 mm",
    "F-number f/2 f/8",
    "Distance to Mabel 1.5 m 6 m",
    "Focus 1.5 m 6 m",
  ]
  expect tab.texts(css(".constants li")) == [
    "Hollyhock to Mabel: 0.7 m",
    "Mabel to tree: 6 m",
    "Sensor: Full frame",
    "Blur limit: 30 µm",
    "Opening's width: 25 mm",
    "View's width at Mabel: 1.044 m",
  ]

  // The tree is five times as far away as Mabel in A, and twice as far in B.
  for (place, times) in [(1, 5.0), (2, 2.0)] {
    scale = numbers(tab, ".pair figure:nth-child({place}) .layer-tree .paint", "transform")[0]
    expect scale.is_near(600.0 / 1044.0 / times, 1e-6)
  }
}

// These were worked out apart from the page, from the textbook's hyperfocal formulas.
fn expected(saying: Saying) -> List<Text> {
  match saying {
    :long_lens => [
      "283 µm, 2,121 µm: holds",
      "690 µm, 1,725 µm: holds",
      "10.0 cm, 10.0 cm: fails",
      "690 µm, 432 µm: fails",
    ]
    :compression => ["89%, 89%: fails", "36%, 89%: holds"]
    :stopping_down => [
      "21.4 cm, 2.803 m: holds",
      "1.224 m, 21 cm: fails",
      "1.224 m, 80.9 cm: fails",
    ]
    :wide_lens => ["20.8 cm, 2.014 m: holds", "20.8 cm, 20.9 cm: fails"]
    :big_sensor => ["38.5 cm, 38.5 cm: fails", "21.2 cm, 10.4 cm: holds", "21.2 cm, 20.8 cm: fails"]
    :thirds => ["43%, 14%: fails", "33%, 33%: holds"]
  }
}

test "every trial shows the right figures and outcome, and all ten settings" {
  set_time_limit(120s)
  saying = Saying.all[each(0..Saying.all.size)]
  tab = open_tab("/")
  say(tab, saying, "False")
  expect tab.count(css("[role=tab]")) == expected(saying).size
  for index, line in expected(saying) {
    tab.click(css("[role=tab]:nth-child({index + 1})"))
    outcome = tab.texts(css(".lesson b"))[0].replace("Here it ", "")
    expect "{tab.texts(css(".measured b")).join(", ")}: {outcome}" == "{line}."
    expect tab.count(css(".ledger tbody tr, .constants li")) == 10

    // The mark on the trial's tab agrees.
    mark = if line.ends_with("holds") { "holds" } else { "fails" }
    expect tab.count(css("[role=tab][aria-selected=true] .{mark}")) == 1
  }
}

test "each picture says what's sharp in it" {
  tab = open_tab("/")
  say(tab, :stopping_down, "True")
  expect tab.texts(css(".sharp-things")) == [
    "The green zone is 2.897 m to 3.111 m, so only Mabel is sharp.",
    "The green zone is 2.152 m to 4.955 m, so the hollyhock and Mabel are sharp.",
  ]

  // On B's strip a meter is 30 units, leftward from the camera at 384.
  strip = ".pair figure:nth-child(2) .strip"
  expect number(tab, "{strip} .band", "x").is_near(384.0 - 30.0 * 4.955, 1e-6)
  expect number(tab, "{strip} .band", "width").is_near(30.0 * 2.803, 1e-6)
  expect number(tab, "{strip} .thing-tree", "cx").is_near(384.0 - 30.0 * 9.0, 1e-6)
}

test "the answers are tallied, outlast a reload, and can be cleared" {
  tab = open_tab("/")
  for saying in Saying.all {
    say(tab, saying, if saying == :thirds { "False" } else { "True" })
  }

  tab.reload()
  expect tab.is_visible("You called 4 of the 6 correctly.") and tab.count(css(".pair")) == 6
  tab.click("Clear my answers")
  expect tab.is_visible("You've judged 0 of 6.") and tab.count(css(".pair")) == 0
}

test "two tabs keep each other's answers" {
  (one, other) = (open_tab("/"), open_tab("/"))
  say(one, :thirds, "True")
  say(other, :wide_lens, "True")
  wait(1s)
  expect one.is_visible("You've judged 2 of 6.") and other.is_visible("You've judged 2 of 6.")
}

test "the first answer stands, even in a tab that hasn't heard of it yet" {
  tab = open_tab("/")
  say(tab, :thirds, "True")
  saved = tab.stored(:local, "answers")
  tab.click("Clear my answers")

  // Another tab gives that answer, while this one is frozen.
  tab.store(:local, "answers", saved else panic("nothing was saved"), is_heard: false)
  say(tab, :thirds, "False")
  expect tab.texts(css(".choices [aria-pressed=true]")) == ["True"]
}

test "the sayings still open when nothing can be saved" {
  tab = open_tab("/")
  tab.set_storage_full(true)
  say(tab, :thirds, "True")
  say(tab, :wide_lens, "True")
  expect tab.count(css(".pair")) == 2
}

test "a picture can be tried on the camera, with a way back" {
  tab = open_tab("/")
  say(tab, :big_sensor, "True")
  tab.click("Similar view, same opening")
  tab.click("Try B on your camera")
  expect settings(tab) == "3 m | f/4 | 30 µm | 3 m | 100 mm | Full frame"
  tab.click("Try A on your camera")
  expect settings(tab) == "3 m | f/2 | 15 µm | 3 m | 50 mm | Half size"
  expect 0.0 <= tab.bounding_box(css("#picture")).y < 400.0
  tab.click("Back to the saying")
  expect 0.0 <= tab.bounding_box(css("#saying-big_sensor")).y < 400.0
}

test "the wider picture boxes the narrower, and the promised settings stand out" {
  tab = open_tab("/")
  say(tab, :compression, "False")
  expect tab.count(css(".pair .crop")) == 1
  expect number(tab, ".pair figure:first-child .crop", "width").is_near(600.0 * 29.0 / 119.0, 1e-6)
  expect tab.texts(css(".promised")) == ["Distance to Mabel: 6 m"]
}

test "no picture borrows another's blur" {
  tab = open_tab("/")
  for saying in Saying.all { say(tab, saying, "True") }
  for saying in Saying.all {
    for place in 1..=2 {
      layer = "#saying-{saying.name} figure:nth-child({place}) .layer-tree"
      id = tab.attribute(css("{layer} filter:first-child"), "id") else panic("it has no id")
      expect tab.count(css("filter[id={id}]")) == 1
      expect tab.attribute(css("{layer} > g:nth-child(2)"), "filter") == "url(#{id})"
    }
  }
}
