import test_tabs { BrowserTab, css, open_tab, wait }
import ./names { slider_names }
import ./reading { distances, labels, number, numbers, settings, walk_figures }
import ./steps { drag_in, set_focus, set_limit, set_notch, set_opening, set_sensor, watch }

with test_tabs

test "each focus button makes its own thing sharp" {
  tab = open_tab("/")
  watch(tab, "Focus on the tree")
  expect labels(tab) == "sharp blurred blurred"
  watch(tab, "Focus on the hollyhock")
  expect labels(tab) == "blurred blurred sharp"
  watch(tab, "Focus on Mabel")
  expect labels(tab) == "blurred sharp blurred"
}

test "narrowing shrinks the circles, and the rays cross in the same places" {
  tab = open_tab("/")
  crossing = number(tab, ".thing-tree .crossing", "cx")
  watch(tab, "Narrow to f/22")
  expect tab.is_visible("105 µm circle, 9 m away")
  expect number(tab, ".thing-tree .crossing", "cx") == crossing
  watch(tab, "Open to f/1.4")
  expect tab.is_visible("1,643 µm circle, 9 m away")
}

test "three judges give one picture three verdicts" {
  tab = open_tab("/")
  tab.click("Poster 10 µm")
  expect labels(tab) == "blurred sharp blurred"
  tab.click("Print 30 µm")
  expect labels(tab) == "blurred sharp sharp"
  expect tab.is_visible("With a limit of 30 µm, the hollyhock and Mabel are sharp.")
  tab.click("Thumbnail 100 µm")
  expect labels(tab) == "sharp sharp sharp"
  expect tab.is_visible("With a limit of 100 µm, all three are sharp.")
  set_focus(tab, 0.4)
  expect tab.is_visible("With a limit of 100 µm, nothing is sharp.")
}

test "the essay says why a smaller sensor needs a stricter limit, and names its switch" {
  tab = open_tab("/")
  part = css("section", showing: "Decide what counts as sharp")
  expect tab.has_text(part, "A smaller sensor is enlarged more")
  expect tab.has_text(part, "Turn on “{tab.texts(css(".switches label"))[1]}”")
}

test "the zoom buttons stand still, even straight after a walk" {
  tab = open_tab("/")
  watch(tab, "Walk back to 6 m")
  watch(tab, "Zoom out to 35 mm")
  expect settings(tab) == "6 m | f/2 | 30 µm | 6 m | 35 mm | Full frame"
  watch(tab, "Zoom in to 150 mm")
  share = (24.0 / 5976.0) / (150.0 / 5850.0)
  expect number(tab, "#whole-view .crop", "width").is_near(600.0 * share, 1e-6)
}

test "Mabel is drawn the same size in every frame of a walk" {
  tab = open_tab("/")
  always(
    () => numbers(tab, "#picture .layer-subject .paint", "transform")[0]
      .is_near(600.0 / 1044.0, 1e-6),
    () => {
      watch(tab, "Walk in to 1.5 m")
      expect walk_figures(tab) == ["690 µm", "10.0 cm", "10.4 cm"]
      watch(tab, "Walk back to 6 m")
      expect walk_figures(tab) == ["1,725 µm", "10.0 cm", "10.3 cm"]
    },
  )
}

test "a walk starts over if a zoom has spoiled the framing, and otherwise keeps the opening" {
  tab = open_tab("/")
  watch(tab, "Open to f/1.4")
  watch(tab, "Walk back to 6 m")
  expect settings(tab) == "6 m | f/1.4 | 30 µm | 6 m | 200 mm | Full frame"
  watch(tab, "Zoom out to 35 mm")
  watch(tab, "Walk in to 1.5 m")
  expect settings(tab) == "1.5 m | f/2 | 30 µm | 1.5 m | 50 mm | Full frame"
}

test "a walk starts over if a smaller sensor has spoiled the framing" {
  tab = open_tab("/")
  set_sensor(tab, :half)
  watch(tab, "Walk in to 1.5 m")
  expect settings(tab) == "1.5 m | f/2 | 30 µm | 1.5 m | 50 mm | Full frame"
}

test "a walk starts over if the tree has been moved" {
  tab = open_tab("/")
  drag_in(tab, "#garden", (128.0, 150.0), (436.0, 150.0))
  expect tab.is_visible("247 µm circle, 3.5 m away")
  watch(tab, "Walk back to 6 m")
  expect settings(tab) == "6 m | f/2 | 30 µm | 6 m | 200 mm | Full frame"
  expect distances(tab) == [12.0, 6.0, 5.3]
  expect walk_figures(tab) == ["1,725 µm", "10.0 cm", "10.3 cm"]
}

test "a walk starts over if the hollyhock has been moved, and keeps only the limit" {
  tab = open_tab("/")
  set_opening(tab, 8.0)
  set_limit(tab, 100)
  tab.press_in("Move the hollyhock", "down")
  expect settings(tab) == "3 m | f/8 | 100 µm | 3 m | 100 mm | Full frame"
  expect distances(tab) == [9.0, 3.0, 2.2]
  watch(tab, "Walk in to 1.5 m")
  expect settings(tab) == "1.5 m | f/2 | 100 µm | 1.5 m | 50 mm | Full frame"
  expect distances(tab) == [7.5, 1.5, 0.8]
  expect walk_figures(tab) == ["690 µm", "10.0 cm", "35.1 cm"]
}

test "a walk that needn't start over keeps the reader's f-number" {
  tab = open_tab("/")
  set_opening(tab, 8.0)
  watch(tab, "Walk back to 6 m")
  expect settings(tab) == "6 m | f/8 | 30 µm | 6 m | 200 mm | Full frame"
  expect walk_figures(tab) == ["432 µm", "2.5 cm", "41.7 cm"]
}

test "a walk frames Mabel as the first portrait does, whichever slider was moved before" {
  set_time_limit(120s)
  tab = open_tab("/")
  slider = slider_names[each(0..slider_names.size)]
  for (button, distance) in [("Walk in to", "1.5 m"), ("Walk back to", "6 m")] {
    set_notch(tab, slider, 1)
    watch(tab, "{button} {distance}")
    expect tab.texts(css(".readout.thing-subject")) == ["Mabel sharp 0 µm circle, {distance} away"]
    expect numbers(tab, "#picture .layer-subject .paint", "transform")[0]
      .is_near(600.0 / 1044.0, 1e-6)
  }
}

test "the reader's limit outlasts the buttons that don't name one, even if a walk starts over" {
  tab = open_tab("/")
  set_limit(tab, 100)
  for button in ["Focus on the tree", "Narrow to f/22", "Walk back to 6 m", "Zoom out to 35 mm"] {
    watch(tab, button)
  }

  expect settings(tab) == "6 m | f/22 | 100 µm | 6 m | 35 mm | Full frame"
  watch(tab, "Walk in to 1.5 m")
  expect settings(tab) == "1.5 m | f/2 | 100 µm | 1.5 m | 50 mm | Full frame"
}

test "the essay says beforehand that the limits and the walk can replace the reader's settings" {
  tab = open_tab("/")
  expect tab.has_text(
    css("section", showing: "Decide what counts as sharp"),
    "These buttons all set your camera to one picture, at 70 mm and f/22, "
      + "and only the judge changes.",
  )
  warning = "If you've changed the framing or the garden, the walk starts over at f/2, "
    + "and keeps only your blur limit. If that's following the sensor, it's scaled to full frame."
  expect tab.texts(css(".tries + #walk-warning small")) == [warning]
  expect tab.count(css("button[aria-describedby=walk-warning]", showing: "Walk")) == 2
}

test "no button replaces the reader's f-number or sensor unless it, or the text by it, says so" {
  set_time_limit(120s)
  tab = open_tab("/")
  tab.set_frame_rate(2)
  for button in tab.texts(css(".tries button")) {
    set_opening(tab, 8.0)
    set_sensor(tab, :crop)
    text = tab.texts(css("article section")).filter(part => part.contains(button))[0]
    tab.click(button)
    wait(3s)
    [_, f_stop, _, _, _, sensor] = tab.texts(css(".slider b")) else panic("there are six sliders")
    if f_stop != "f/8" {
      expect button.ends_with(f_stop) or text.contains(" {f_stop},")
    }

    if sensor != "APS-C" {
      expect text.contains("set your camera") or text.contains("starts over")
    }
  }
}

test "a reader who asks for less motion gets the result at once" {
  tab = open_tab("/")
  tab.set_reduced_motion(true)
  tab.click("Focus on the tree")
  expect labels(tab) == "sharp blurred blurred"
}
