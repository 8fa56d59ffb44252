// Helpers with which the page tests read back what's drawn.
import test_tabs { BrowserTab, css }

pub fn number(tab: BrowserTab, selector: Str, attribute: Str) -> F64 {
  text = tab.attribute(css(selector), attribute) else panic("{selector} has no {attribute}")
  text.to_float() else panic("{text} isn't a number")
}

// The numbers in an attribute such as a transform or a list of points.
pub fn numbers(tab: BrowserTab, selector: Str, attribute: Str) -> List<F64> {
  text = tab.attribute(css(selector), attribute) else panic("{selector} has no {attribute}")
  spaced = text.replace("(", " ").replace(")", " ").replace(",", " ")
  spaced.words().list().filter_map(word => word.to_float())
}

// What the six sliders say: focus, opening, limit, distance, focal length and sensor.
pub fn settings(tab: BrowserTab) -> Text { tab.texts(css(".slider b")).join(" | ") }

// The labels of the tree, Mabel and the hollyhock.
pub fn labels(tab: BrowserTab) -> Text { tab.texts(css(".readout .label")).join(" ") }

pub fn caption(tab: BrowserTab) -> Text { tab.texts(css("#picture figcaption"))[0] }

// How many meters away the tree, Mabel and the hollyhock are.
pub fn distances(tab: BrowserTab) -> List<F64> {
  tab.texts(css(".readout small span:last-child")).map(text => figure(text))
}

// Drags from one point of a drawing to another, in the drawing's own units.
pub fn drag(tab: BrowserTab, drawing: Str, from: (F64, F64), to: (F64, F64)) {
  tab.point_at(css(drawing), from.0, from.1)
  tab.pointer_down()
  tab.point_at(css(drawing), to.0, to.1)
  tab.pointer_up()
}

// The number in a reading such as "3.1 m", "f/2.8" or "1,150 µm circle,".
pub fn figure(text: Str) -> F64 {
  text.replace("f/", "").replace(",", "").cut(' ').0.to_float() else panic("{text} has no number")
}

// A blur circle in whole microns, from lengths in meters. It goes by similar triangles behind the
// lens, and shares nothing with the page's code.
pub fn blur_circle(focal_length: F64, f_number: F64, focus: F64, distance: F64) -> F64 {
  sensor = 1.0 / (1.0 / focal_length - 1.0 / focus)
  image = 1.0 / (1.0 / focal_length - 1.0 / distance)
  (1e6 * focal_length / f_number * (sensor - image).abs() / image - 1e-9).ceil()
}

// Sets the focal length and the f-number by their sliders. It steps to each, since a slider's
// notches depend on the other settings.
pub fn set_lens(tab: BrowserTab, focal_length: Int, f_number: F64) {
  for (slider, wanted) in [("Focal length", F64(focal_length)), ("Opening", f_number)] {
    for _ in 0..25 {
      now = figure(tab.attribute(slider, "aria-valuetext") else panic("{slider} has no reading"))
      if now == wanted { break }
      stride = if slider == "Opening" {
        (wanted - now) / (wanted - now).abs()
      } else {
        wanted - now
      }

      tab.type(slider, (figure(tab.value(slider)) + stride).to_fixed(0))
    }
  }

  expect settings(tab).contains("f/{f_number} |") and settings(tab).contains("{focal_length} mm")
}

// The rows of a pair's table of what differs. `section` is a selector.
pub fn changes(tab: BrowserTab, section: Str) -> List<Text> {
  tab.texts(css("{section} .ledger tbody tr"))
}

// A's figure, B's and the verdict, for each of a pair's five figures.
pub fn findings(tab: BrowserTab, section: Str) -> List<Text> {
  tab.texts(css("{section} .figures td:not(:first-child)")).chunks(3).map(row => row.join(", "))
}
