import test_tabs { css, open_tab }
import ./names { scale }
import ./reading { settings }
import ./steps { set_focal_length, set_focus, set_limit, set_sensor }

with test_tabs

test "the widest view is described by the reader's limit" {
  tab = open_tab("/")
  set_limit(tab, 5)  // The tree's circle in this view is 6 µm.
  expect tab.name_of(css("#whole-view .photo"))
    == "A picture in which the hollyhock is sharp, Mabel is sharp, the tree is blurred"
}

// At 1 m, the circles of the hollyhock, Mabel and the tree in this view are 16, 18 and 24 µm.
test "the widest view is judged by her limit for full frame" {
  tab = open_tab("/")
  tab.click(scale)
  widest = css("#whole-view .photo")
  set_focus(tab, 1.0)
  expect settings(tab).starts_with("1 m |")
  for sensor in [Sensor.full, Sensor.crop, Sensor.half] {
    set_sensor(tab, sensor)
    expect tab.name_of(widest)
      == "A picture in which the hollyhock is sharp, Mabel is sharp, the tree is sharp"
  }

  set_limit(tab, 10)
  expect tab.name_of(widest)
    == "A picture in which the hollyhock is sharp, Mabel is sharp, the tree is blurred"
  tab.click(scale)
  expect tab.name_of(widest)
    == "A picture in which the hollyhock is blurred, Mabel is blurred, the tree is blurred"
}

test "the widest view doesn't speak of a box when the reader's picture is just as wide" {
  tab = open_tab("/")
  set_focal_length(tab, 24)
  expect tab.count(css("#whole-view .crop")) == 0
  expect tab.texts(css("#whole-view figcaption"))
    == ["The widest view from here. Your picture takes in all of it."]
}

test "any narrower picture has a box in the widest view, and the caption says so just then" {
  tab = open_tab("/")
  for sensor in Sensor.all {
    set_sensor(tab, sensor)
    for focal_length in [24, 25, 200] {
      set_focal_length(tab, focal_length)
      is_narrower = sensor != :full or focal_length != 24
      expect (tab.count(css("#whole-view .crop")) == 1) == is_narrower
      expect tab.has_text(css("#whole-view"), "Your picture is the box.") == is_narrower
    }
  }
}
