// Helpers with which the page tests read back what's drawn.
import test_tabs { BrowserTab, css }

pub fn number(tab: BrowserTab, selector: Str, attribute: Str) -> F64 {
  text = tab.attribute(css(selector), attribute) else panic("{selector} has no {attribute}")
  text.to_float() else panic("{text} isn't a number")
}

// The numbers in an attribute such as a transform or a list of points.
pub fn numbers(tab: BrowserTab, selector: Str, attribute: Str) -> List<F64> {
  text = tab.attribute(css(selector), attribute) else panic("{selector} has no {attribute}")
  spaced = text.replace("(", " ").replace(")", " ").replace(",", " ")
  spaced.words().list().filter_map(word => word.to_float())
}

// What the six sliders say: focus, opening, limit, distance, focal length and sensor.
pub fn settings(tab: BrowserTab) -> Text { tab.texts(css(".slider b")).join(" | ") }

// The number that one of them says.
pub fn slider_figure(tab: BrowserTab, slider: Str) -> F64 {
  figure(tab.attribute(slider, "aria-valuetext") else panic("{slider} has no reading"))
}

// The labels of the tree, Mabel and the hollyhock.
pub fn labels(tab: BrowserTab) -> Text { tab.texts(css(".readout .label")).join(" ") }

pub fn caption(tab: BrowserTab) -> Text { tab.texts(css("#picture figcaption"))[0] }

// How many meters away the tree, Mabel and the hollyhock are.
pub fn distances(tab: BrowserTab) -> List<F64> {
  tab.texts(css(".readout small span:last-child")).map(text => figure(text))
}

// The three figures under the essay's walk.
pub fn walk_figures(tab: BrowserTab) -> List<Text> { tab.texts(css("#walk-figures dd")) }

// The number in a reading such as "3.1 m", "f/2.8" or "1,150 µm circle,".
pub fn figure(text: Str) -> F64 {
  text.replace("f/", "").replace(",", "").cut(' ').0.to_float() else panic("{text} has no number")
}

// The rows of a pair's table of what differs. `section` is a selector.
pub fn changes(tab: BrowserTab, section: Str) -> List<Text> {
  tab.texts(css("{section} .ledger tbody tr"))
}

// A's figure, B's and the verdict, for each of a pair's five figures.
pub fn findings(tab: BrowserTab, section: Str) -> List<Text> {
  tab.texts(css("{section} .figures td:not(:first-child)")).chunks(3).map(row => row.join(", "))
}
