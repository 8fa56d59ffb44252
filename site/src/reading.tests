// Helpers with which the page tests read back what's drawn.
import test_tabs { BrowserTab, css }

pub fn number(tab: BrowserTab, selector: Str, attribute: Str) -> F64 {
  text = tab.attribute(css(selector), attribute) else panic("{selector} has no {attribute}")
  text.to_float() else panic("{text} isn't a number")
}

// The numbers in an attribute such as a transform or a list of points.
pub fn numbers(tab: BrowserTab, selector: Str, attribute: Str) -> List<F64> {
  text = tab.attribute(css(selector), attribute) else panic("{selector} has no {attribute}")
  spaced = text.replace("(", " ").replace(")", " ").replace(",", " ")
  spaced.words().list().filter_map(word => word.to_float())
}

// What the six sliders say: focus, opening, limit, distance, focal length and sensor.
pub fn settings(tab: BrowserTab) -> Text { tab.texts(css(".slider b")).join(" | ") }

// The labels of the tree, Mabel and the hollyhock.
pub fn labels(tab: BrowserTab) -> Text { tab.texts(css(".readout .label")).join(" ") }
