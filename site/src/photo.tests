import test_tabs { css, open_tab }
import ./reading { number, numbers }
import ./steps { set_focal_length, set_sensor }

test "a zoom enlarges all three things alike, about the middle of the picture" with test_tabs {
  tab = open_tab("/")
  set_sensor(tab, :crop)
  for focal_length in [24, 85, 200] {
    set_focal_length(tab, focal_length)
    sensor_distance = 1.0 / (1.0 / F64(focal_length) - 1.0 / 3000.0)
    for (name, distance) in [("flower", 2300.0), ("subject", 3000.0), ("tree", 9000.0)] {
      placement = numbers(tab, "#picture .layer-{name} .paint", "transform")
      expect placement[0].is_near(sensor_distance / distance * 600.0 / 24.0, 1e-6)
      expect placement == [placement[0], -placement[0], 0.0, -1480.0]
    }
  }
}

test "nearer things are painted over farther ones, and the picture describes itself"
    with test_tabs {
  tab = open_tab("/")
  expect tab.count(css("#picture .layer-horizon + .layer-tree + .layer-subject + .layer-flower"))
    == 1
  expect tab.name_of(css("#picture .photo"))
    == "A picture in which the hollyhock is blurred, Mabel is sharp, the tree is blurred"
}

test "Mabel's coat is cut to the outline that overlaps are worked out from" with test_tabs {
  tab = open_tab("/")
  coat = ["x", "y", "width", "height", "rx"].map(
    name => number(tab, "#outline-subject rect:nth-child(3)", name)
  )
  expect coat == [-205.0, 560.0, 410.0, 850.0, 125.0]
}

test "each thing is painted in its own layer, and cut to the whole of its own outline"
    with test_tabs {
  tab = open_tab("/")
  for thing in Thing.all {
    name = thing.name
    expect tab.attribute(css("#picture .layer-{name} .paint > use"), "href") == "#art-{name}"
    expect tab.attribute(css("#art-{name}"), "clip-path") == "url(#outline-{name})"
    expect tab.count(css("#outline-{name} > *")) == thing.outline().size
    for i, shape in thing.outline() {
      [x, y, across, upward, radius] = ["x", "y", "width", "height", "rx"].map(
        attribute => number(tab, "#outline-{name} rect:nth-child({i + 1})", attribute)
          .to_int_clamped()
      ) else panic("there are five")
      expect outline.box(x, y, x + across, y + upward, radius) == shape
    }
  }
}

// Chromium composites such a part separately, and may then paint the picture black.
test "no part of a painting has a transform of its own" with test_tabs {
  expect open_tab("/").count(css(".artwork [transform]")) == 0
}

test "no light hangs outside its thing" (thing: Thing) {
  for light in lights.on_thing(thing) {
    spot = outline.disc(light.x.to_int_clamped(), light.y.to_int_clamped(), 0)
    expect thing.outline().any(shape => outline.are_in_line(shape, 1000, spot, 1000))
  }
}
