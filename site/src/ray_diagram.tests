import test_tabs { css, open_tab }
import ./reading { labels, number, numbers, settings }
import ./steps { drag_in, set_focus, set_lens }

with test_tabs

test "each cone's edge runs straight from the rim through its crossing to the sensor" {
  tab = open_tab("/")
  expect number(tab, ".thing-tree .crossing", "cx") < 375.0
  expect number(tab, ".thing-subject .crossing", "cx") == 385.0
  expect number(tab, ".thing-flower .crossing", "cx") > 395.0
  for name in ["tree", "subject", "flower"] {
    [_, _, rim_x, rim_y, end_x, end_y, ..] =
      numbers(tab, ".cone.thing-{name} polygon", "points") else panic("too few corners")
    along = (number(tab, ".thing-{name} .crossing", "cx") - rim_x) / (end_x - rim_x)
    expect number(tab, ".thing-{name} .crossing", "cy")
      .is_near(rim_y + (end_y - rim_y) * along, 1e-6)
  }
}

test "the opening, the lens and the subject can each be dragged" {
  tab = open_tab("/")

  // Half the drawn radius is a quarter of the opening.
  drag_in(tab, "#rays", (255.0, 215.0), (255.0, 188.5))
  drag_in(tab, "#rays", (270.0, 18.0), (100.0, 18.0))
  expect settings(tab) == "3 m | f/8 | 30 µm | 3 m | 200 mm | Full frame"
  expect tab.is_visible("25 mm opening")
  drag_in(tab, "#rays", (73.0, 146.0), (300.0, 146.0))
  expect settings(tab) == "3 m | f/8 | 30 µm | 2.4 m | 200 mm | Full frame"
  expect labels(tab) == "blurred blurred blurred"
}

test "the opening stays narrow when its handle is dragged past the middle of the lens" {
  tab = open_tab("/")
  drag_in(tab, "#rays", (255.0, 215.0), (255.0, 90.0))
  expect settings(tab) == "3 m | f/22 | 30 µm | 3 m | 100 mm | Full frame"
}

test "a handle stays put once it's let go, or the touch is interrupted" {
  tab = open_tab("/")
  drag_in(tab, "#rays", (255.0, 18.0), (255.0, 18.0))
  tab.point_at(css("#rays"), 220.0, 18.0)
  tab.finger_down(css("#rays"), 255.0, 215.0)
  tab.finger_move(css("#rays"), 255.0, 188.5)
  tab.cancel_touch()
  tab.finger_down(css("#rays"), 330.0, 250.0)
  tab.finger_move(css("#rays"), 300.0, 252.0)
  tab.finger_up()
  expect settings(tab) == "3 m | f/8 | 30 µm | 3 m | 100 mm | Full frame"
}

test "a second finger elsewhere neither moves a handle nor drops it" {
  tab = open_tab("/")
  tab.finger_down(css("#rays"), 255.0, 18.0)
  tab.finger_down(css("#rays"), 330.0, 250.0, finger: 2)
  tab.finger_move(css("#rays"), 300.0, 250.0, finger: 2)
  tab.finger_up(finger: 2)
  expect tab.attribute("The lens", "aria-valuenow") == "100"
  tab.finger_move(css("#rays"), 100.0, 18.0)
  expect tab.attribute("The lens", "aria-valuenow") == "200"
}

test "the arrow keys move a handle the way that they point" {
  tab = open_tab("/")
  tab.press_in("The lens", "left")
  tab.press_in("The opening's blades", "up")
  tab.press_in("Light from Mabel", "right")
  expect settings(tab) == "3 m | f/2.2 | 30 µm | 2.9 m | 101 mm | Full frame"
}

test "the focus line passes through whatever is in focus" {
  tab = open_tab("/")
  set_focus(tab, 9.0)
  tree_x = numbers(tab, "#rays .handle-tree", "transform")[0]
  expect tab.attribute(css("#rays .focus-line"), "d") == "M{tree_x} 18V274"
}

test "each thing in the diagram says whether it's sharp" {
  tab = open_tab("/")
  expect tab.texts(css("#rays .tag")) == ["blurred", "sharp", "blurred"]
  for (button, expected) in [
    ("Poster 10 µm", "blurred sharp blurred"),
    ("Print 30 µm", "blurred sharp sharp"),
    ("Thumbnail 100 µm", "sharp sharp sharp"),
  ] {
    tab.click(button)
    expect tab.texts(css("#rays .tag")).join(" ") == expected and labels(tab) == expected
    for thing in Thing.all {
      is_sharp = tab.texts(css(".tag.thing-{thing.name}")) == ["sharp"]
      expect (tab.count(css(".tag.sharp.thing-{thing.name}")) == 1) == is_sharp
      expect (tab.count(css("#rays .handle-{thing.name} .soft")) == 0) == is_sharp
      expect numbers(tab, ".tag.thing-{thing.name}", "transform")[0]
        == numbers(tab, "#rays .handle-{thing.name}", "transform")[0]
    }
  }
}

test "a huge patch of light passes behind the word sensor" {
  tab = open_tab("/")
  set_lens(tab, 200, 1.4)
  set_focus(tab, 0.4)
  expect number(tab, ".thing-tree .patch", "y1") > 290.0

  // What comes later is painted on top.
  expect tab.count(css(".cone ~ .sensor-name")) == 1 and tab.count(css(".sensor-name ~ .cone")) == 0
  word = tab.bounding_box(css(".sensor-name text", text: "sensor"))
  backing = tab.bounding_box(css(".sensor-name rect"))
  expect backing.x <= word.x and word.x + word.width <= backing.x + backing.width
  expect backing.y <= word.y and word.y + word.height <= backing.y + backing.height
}
