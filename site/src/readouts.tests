import random
import test_tabs { BrowserTab, css, open_tab }
import ./names { slider_names }
import ./reading { figure, slider_figure }
import ./steps { set_notch }
import ./textbook { blur_circle }

with test_tabs

// Works out a thing's circle as a reader could, from nothing but the figures on the page, and
// checks all that the page says of it. Returns whether it's sharp.
fn check_readout(tab: BrowserTab, name: Str, phrase: Str) -> Bool {
  [circle, distance] = tab.texts(css(".readout.thing-{name} small span")).map(text => figure(text))
    else panic("{name} doesn't have two figures")
  (focal_length, f_number) = (slider_figure(tab, "Focal length"), slider_figure(tab, "Opening"))
  expect circle
    == blur_circle(focal_length / 1000.0, f_number, slider_figure(tab, "Focus"), distance)

  is_sharp = circle <= slider_figure(tab, "Blur limit")
  word = if is_sharp { "sharp" } else { "blurred" }
  expect tab.texts(css(".readout.thing-{name} .label")) == [word]
  expect (tab.count(css(".readout.thing-{name} .sharp")) == 1) == is_sharp
  expect tab.name_of(css("#picture .photo")).contains("{phrase} is {word}")
  judgment = tab.texts(css(".judgment"))[0]
  expect (judgment.contains(phrase) or judgment.contains("all three")) == is_sharp
  is_sharp
}

test "the labels agree with the sliders, wherever a reader puts them" {
  set_time_limit(120s)
  tab = open_tab("/")
  var rng = random.new(1), seen = Set<(Text, Bool)>()
  for _ in 0..8 {
    for label in slider_names {
      last = tab.attribute(label, "max")?.to_int() else panic("{label} has no last notch")
      set_notch(tab, label, rng.below(last + 1))
      for (name, phrase) in [
        ("flower", "the hollyhock"), ("subject", "Mabel"), ("tree", "the tree"),
      ] {
        seen.add((name, check_readout(tab, name, phrase)))
      }
    }
  }

  // Each thing has been both sharp and blurred.
  expect seen.size == 6
}
