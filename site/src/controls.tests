import test_tabs { BrowserTab, css, open_tab, wait }
import ./names { first_portrait, same_size, slider_names }
import ./reading { caption, figure, labels, number, numbers, settings }
import ./scene { Thing }
import ./shot { Sensor }
import ./steps { set_distance, set_focal_length, set_focus, set_limit, set_opening, set_sensor }

with test_tabs

test "each slider runs from its least value to its greatest" {
  tab = open_tab("/")
  var ends = List<Text>()
  for slider in slider_names {
    for key in ["home", "end"] {
      tab.press_in(slider, key)
      ends.push(tab.attribute(slider, "aria-valuetext") else panic("{slider} has no reading"))
    }
  }

  expect ends.chunks(2).map(both => both.join(" to ")) == [
    "0.4 m to 10 m",
    "f/1.4 to f/22",
    "5 µm to 100 µm",
    "1.1 m to 7 m",
    "24 mm to 200 mm",
    "Half size to Full frame",
  ]
}

test "moving the focus changes which thing is sharp" {
  tab = open_tab("/")
  expect tab.texts(css(".readout")) == [
    "Tree blurred 1,150 µm circle, 9 m away",
    "Mabel sharp 0 µm circle, 3 m away",
    "Hollyhock blurred 525 µm circle, 2.3 m away",
  ]
  set_focus(tab, 9.0)
  expect settings(tab) == "9 m | f/2 | 30 µm | 3 m | 100 mm | Full frame"
  expect labels(tab) == "sharp blurred blurred"
}

test "a label turns just as the limit reaches the circle's width" {
  tab = open_tab("/")
  set_opening(tab, 22.0)
  expect tab.texts(css(".readout.thing-flower small")) == ["48 µm circle, 2.3 m away"]
  set_limit(tab, 47)
  expect settings(tab) == "3 m | f/22 | 47 µm | 3 m | 100 mm | Full frame"
  expect labels(tab) == "blurred sharp blurred"
  expect number(tab, ".thing-flower .disc", "r") > number(tab, ".thing-flower .ring", "r")
  set_limit(tab, 48)
  expect labels(tab) == "blurred sharp sharp" and tab.count(css(".readout .sharp")) == 2
  expect number(tab, ".thing-flower .disc", "r") == number(tab, ".thing-flower .ring", "r")
}

test "zooming leaves the overlaps alone, and walking changes them" {
  tab = open_tab("/")
  for focal_length in [24, 64, 200] {
    set_focal_length(tab, focal_length)
    expect tab.is_visible(
      "From here, in or out of frame, the hollyhock overlaps Mabel, and Mabel overlaps the tree."
    )
  }

  set_distance(tab, 1.5)
  expect settings(tab) == "1.5 m | f/2 | 30 µm | 1.5 m | 200 mm | Full frame"
  expect tab.is_visible("From here, in or out of frame, Mabel overlaps the tree.")
}

test "the caption says that an overlap may be out of frame, whether or not it is" {
  tab = open_tab("/")
  for (lens, sensor) in [(200, Sensor.half), (24, Sensor.full)] {
    set_focal_length(tab, lens)
    set_sensor(tab, sensor)
    expect caption(tab)
      == "From here, in or out of frame, the hollyhock overlaps Mabel, and Mabel overlaps the tree."
  }

  tab.set_frame_rate(10)
  tab.click("Walk in to 1.5 m")
  wait(2500ms)
  expect caption(tab) == "From here, in or out of frame, Mabel overlaps the tree."
}

// Whether all of a thing is drawn to one side of the picture, which is 600 units wide.
fn is_out_of_frame(tab: BrowserTab, thing: Thing) -> Bool {
  scale = numbers(tab, "#picture .layer-{thing.name} .paint", "transform")[0]
  thing.outline().all(shape => scale * F64(shape.right + shape.radius) < -300.0)
    or thing.outline().all(shape => scale * F64(shape.left - shape.radius) > 300.0)
}

test "the caption warns of any thing that it names and the frame leaves out, and ignores a zoom" {
  set_time_limit(120s)
  tab = open_tab("/")
  var unseen = 0
  for meters in [1.1, 3.0, 3.5, 7.0] {
    set_distance(tab, meters)
    before = caption(tab)
    for sensor in Sensor.all {
      set_sensor(tab, sensor)
      for lens in [24, 135, 200] {
        set_focal_length(tab, lens)
        expect caption(tab) == before
        for thing in Thing.all {
          if not (before.contains(thing.phrase) and is_out_of_frame(tab, thing)) { continue }
          expect before.contains("out of frame")
          unseen += 1
        }
      }
    }
  }

  expect unseen > 0
}

test "the switch for Mabel's size ties the lens to the walk, until a new focus or a reset" {
  tab = open_tab("/")
  tab.click(same_size)
  set_focal_length(tab, 200)
  expect settings(tab) == "6 m | f/2 | 30 µm | 6 m | 200 mm | Full frame"

  // Both sliders' notches now start at 37 mm, just short of the hollyhock.
  expect tab.value("Focal length") == "163" and tab.value("Distance to Mabel") == "163"
  set_focus(tab, 0.4)
  expect not tab.is_checked(same_size)
  tab.click(same_size)
  expect labels(tab) == "blurred sharp blurred"
  tab.click("Reset the camera")
  expect settings(tab) == first_portrait
  expect not tab.is_checked(same_size)
}

test "the reader's opening, limit and sensor outlast every other control" {
  tab = open_tab("/")
  set_limit(tab, 100)
  set_sensor(tab, :crop)
  set_opening(tab, 22.0)
  set_focus(tab, 9.0)
  set_focal_length(tab, 50)
  set_distance(tab, 2.0)
  for thing in ["the hollyhock", "Mabel", "the tree"] { tab.press_in("Move {thing}", "up") }
  expect settings(tab) == "8 m | f/22 | 100 µm | 2.1 m | 50 mm | APS-C"

  tab.click(same_size)
  tab.press_in("The lens", "up")
  tab.press_in("The photographer", "up")
  tab.click(same_size)
  expect settings(tab) == "2.184 m | f/22 | 100 µm | 2.184 m | 52 mm | APS-C"
}

test "a slider that's left between two notches steps to the one on either side" {
  tab = open_tab("/")
  tab.click("Narrow to f/22")
  wait(850ms)
  tab.click(same_size)  // This stops the opening just short of f/22.
  expect 20.0 < figure(tab.texts(css(".slider b"))[1]) < 22.0
  (key, f_stop, notch) = each(("right", "f/22", "24"), ("left", "f/20", "23"))
  tab.press_in("Opening", key)
  expect settings(tab) == "3 m | {f_stop} | 30 µm | 3 m | 100 mm | Full frame"
  expect tab.value("Opening") == notch
}

test "a slider goes on a notch at a time once it has left an odd value" {
  tab = open_tab("/")
  tab.click(same_size)
  tab.press_in("Distance to Mabel", "right")
  tab.click(same_size)
  for distance in ["3.03 m", "3.1 m", "3.2 m"] {
    expect tab.attribute("Distance to Mabel", "aria-valuetext") == distance
    tab.press_in("Distance to Mabel", "right")
  }
}
