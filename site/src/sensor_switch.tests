// Tests of "Scale the limit with the sensor", on the page.
import test_tabs { BrowserTab, css, open_tab, wait }
import ./names { first_portrait, own, same_size, scale, shared }
import ./reading { changes, findings, labels, settings }
import ./shot { Sensor }
import ./steps { say, set_lens, set_limit, set_notch, set_sensor }

with test_tabs

fn open_with_switch_on() -> BrowserTab {
  tab = open_tab("/")
  tab.click(scale)
  tab
}

// The limit that's written beside the slider, which has to be where its thumb is too.
fn limit(tab: BrowserTab) -> Int {
  microns = 5 + (tab.value("Blur limit").to_int() else panic("the slider has no value"))
  expect tab.texts(css(".slider b"))[2] == "{microns} µm"
  microns
}

// Chooses each of these sensors in turn, and gives the limit on each.
fn limits_on(tab: BrowserTab, sensors: [Sensor]) -> List<Int> {
  var limits = List<Int>()
  for sensor in sensors {
    set_sensor(tab, sensor)
    limits.push(limit(tab))
  }

  limits
}

test "the limit and the zone follow the sensor, and the circles don't" {
  tab = open_with_switch_on()
  expect settings(tab) == first_portrait and tab.has_text(css("#zone"), "is 10.4 cm.")
  for (sensor, microns, zone, depth) in [
    (Sensor.crop, 20, "2.966 m to 3.035 m", "6.9 cm"),
    (Sensor.half, 15, "2.975 m to 3.026 m", "5.1 cm"),
    (Sensor.full, 30, "2.949 m to 3.053 m", "10.4 cm"),
  ] {
    expect limits_on(tab, [sensor]) == [microns]
    expect tab.has_text(css("#zone"), "Sharp from {zone}, so the depth of field is {depth}.")
    expect tab.is_visible("1,150 µm circle, 9 m away")
  }
}

test "the limit only follows the sensor while the switch is on" {
  tab = open_tab("/")
  expect not tab.is_checked(scale) and limits_on(tab, [:half]) == [30]
  tab.click(scale)
  expect limit(tab) == 30 and limits_on(tab, [:full, :crop]) == [60, 40]
  tab.click(scale)
  expect limit(tab) == 40 and limits_on(tab, [:half]) == [40]
}

test "the switch goes on from a limit that she moves, until a reset or a reload" {
  tab = open_with_switch_on()
  set_sensor(tab, :crop)
  set_limit(tab, 40)
  expect tab.is_checked(scale) and limits_on(tab, [:full, :half]) == [60, 30]
  if each(true, false) { tab.click("Reset the camera") } else { tab.reload() }
  expect settings(tab) == first_portrait and not tab.is_checked(scale)
  expect limits_on(tab, [:half]) == [30]
}

test "her limit comes back after it has been rounded, or stopped by either end of the slider" {
  tab = open_with_switch_on()
  set_limit(tab, 25)
  expect limits_on(tab, [:crop, :half, :crop, :full]) == [17, 13, 17, 25]
  set_limit(tab, 6)
  expect limits_on(tab, [:crop, :half, :full, :half]) == [5, 5, 6, 5]
  set_limit(tab, 70)
  expect limits_on(tab, [:crop, :full]) == [93, 100]

  // No other control makes the 100 µm hers.
  tab.click(same_size)
  for slider in ["Opening", "Distance to Mabel", "Focal length", "Focus"] {
    set_notch(tab, slider, 1)
  }

  expect limits_on(tab, [:crop, :half]) == [93, 70]
}

test "one of the essay's limits loads its own picture, and the switch goes on from it" {
  tab = open_with_switch_on()
  set_sensor(tab, :half)
  tab.click("Print 30 µm")
  expect settings(tab) == "3 m | f/22 | 30 µm | 3 m | 70 mm | Full frame" and tab.is_checked(scale)
  expect tab.is_visible("With a limit of 30 µm, the hollyhock and Mabel are sharp.")
  expect tab.is_visible("24 µm circle, 2.3 m away") and labels(tab) == "blurred sharp sharp"
  set_sensor(tab, :crop)
  expect tab.is_visible("With a limit of 20 µm, only Mabel is sharp.")
  expect tab.is_visible("24 µm circle, 2.3 m away") and labels(tab) == "blurred sharp blurred"
}

test "a saying's picture keeps its own limit, and leaves the switch as it is" {
  is_on = each(true, false)
  tab = if is_on { open_with_switch_on() } else { open_tab("/") }
  say(tab, :big_sensor, "True")
  tab.click("Same lens and spot")
  tab.click("Try A on your camera")
  expect settings(tab) == "4 m | f/2 | 30 µm | 4 m | 70 mm | Half size"
  expect tab.is_checked(scale) == is_on
  expect limits_on(tab, [:full]) == [if is_on { 60 } else { 30 }]
}

fn expect_two_cameras(tab: BrowserTab, section: Str) {
  expect changes(tab, section) == [
    "Focal length 100 mm 50 mm",
    "F-number f/4 f/2",
    "Sensor Full frame Half size",
    "Blur limit 30 µm 15 µm",
    "View's width at Mabel 1.044 m 1.062 m",
  ]
  expect findings(tab, section)[3] == "20.8 cm, 21.2 cm, About the same"
}

test "a kept picture has the scaled limit, and so does its link" {
  set_time_limit(120s)
  his = open_with_switch_on()
  set_lens(his, 100, 4.0)
  his.click("Keep as A")
  set_sensor(his, :half)
  set_lens(his, 50, 2.0)
  his.click("Keep as B")
  expect_two_cameras(his, own)
  his.click("Copy link")
  address = his.copied() else panic("nothing was copied")

  hers = open_tab("/#{address.cut('#').1 else panic("it has no pair")}", browser: "hers")
  expect_two_cameras(hers, shared)
  hers.click("Make this my pair")
  hers.reload()
  expect_two_cameras(hers, own)
}

test "a new sensor lets go of Mabel's size, and the limit still follows it" {
  tab = open_tab("/")
  for switch in each([scale, same_size], [same_size, scale]) { tab.click(switch) }
  expect tab.is_checked(scale) and tab.is_checked(same_size)
  set_sensor(tab, :crop)
  expect settings(tab) == "3 m | f/2 | 20 µm | 3 m | 100 mm | APS-C"
  expect tab.is_checked(scale) and not tab.is_checked(same_size)
}

test "the switch doesn't stop a move, and the move's end doesn't undo the switch" {
  (was_on, is_hurried) = (each(true, false), each(true, false))
  tab = if was_on { open_with_switch_on() } else { open_tab("/") }
  tab.set_frame_rate(4)
  tab.click("Walk back to 6 m")
  wait(1s)
  expect not settings(tab).contains("200 mm")
  tab.click(scale)
  if is_hurried { tab.click("Focus on Mabel") }
  wait(3s)
  expect settings(tab) == "6 m | f/2 | 30 µm | 6 m | 200 mm | Full frame"
  expect tab.is_checked(scale) != was_on and tab.is_checked(same_size)
  expect limits_on(tab, [:half]) == [if was_on { 30 } else { 15 }]
}

test "a walk that takes her back to full frame gives her the limit that she had there" {
  tab = open_with_switch_on()
  tab.set_frame_rate(4)
  set_limit(tab, 25)
  set_sensor(tab, :half)
  tab.click("Walk in to 1.5 m")
  wait(3s)
  expect settings(tab) == "1.5 m | f/2 | 25 µm | 1.5 m | 50 mm | Full frame"
  expect tab.is_checked(scale) and limits_on(tab, [:half]) == [13]
}

test "the switch is next to the other one, and works by keyboard" {
  tab = open_tab("/")
  tab.focus(same_size)
  tab.press("tab")
  expect tab.is_focused(scale)
  tab.press("space")
  tab.press_in("Sensor", "left")
  expect tab.is_checked(scale) and limit(tab) == 20
}

test "the switch can be pressed on a phone or a laptop, and is clear of its neighbors" {
  set_time_limit(120s)
  (width, height) = each((320, 600), (390, 800), (660, 800), (1280, 720))
  tab = open_tab("/")
  tab.resize(width, height)
  label = css(".switches label", text: scale)
  box = tab.bounding_box(label)
  expect 0.0 <= box.x and box.x + box.width <= F64(width)
  expect not box.overlaps(tab.bounding_box(css(".switches label", text: same_size)))
  for neighbor in ["Sensor", "Reset the camera", "Keep as B"] {
    expect not box.overlaps(tab.bounding_box(neighbor))
  }

  tab.click(label)
  expect limits_on(tab, [:half]) == [15]
}

test "all the controls fit a 1280 by 720 window" {
  tab = open_tab("/")
  tab.resize(1280, 720)
  controls = tab.bounding_box(css(".controls"))
  expect controls.y + controls.height <= 720.0 and not tab.overflows_horizontally(css(".controls"))
}
