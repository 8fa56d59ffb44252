// Helpers with which the page tests do what a reader would.
import test_tabs { BrowserTab, css, wait }
import ./reading { figure, settings }
import ./sayings { Saying }

// Sets the focal length and the f-number by their sliders. It steps to each, since a slider's
// notches depend on the other settings.
pub fn set_lens(tab: BrowserTab, focal_length: Int, f_number: F64) {
  for (slider, wanted) in [("Focal length", F64(focal_length)), ("Opening", f_number)] {
    for _ in 0..25 {
      now = figure(tab.attribute(slider, "aria-valuetext") else panic("{slider} has no reading"))
      if now == wanted { break }
      stride = if slider == "Opening" {
        (wanted - now) / (wanted - now).abs()
      } else {
        wanted - now
      }

      tab.type(slider, (figure(tab.value(slider)) + stride).to_fixed(0))
    }
  }

  expect settings(tab).contains("f/{f_number} |") and settings(tab).contains("{focal_length} mm")
}

// Drags from one point of a drawing to another, in the drawing's own units.
pub fn drag_in(tab: BrowserTab, drawing: Str, from: (F64, F64), to: (F64, F64)) {
  tab.point_at(css(drawing), from.0, from.1)
  tab.pointer_down()
  tab.point_at(css(drawing), to.0, to.1)
  tab.pointer_up()
}

// Presses one of the essay's buttons, and waits until its move is over.
pub fn watch(tab: BrowserTab, button: Str) {
  tab.set_frame_rate(10)
  tab.click(button)
  wait(2500ms)
}

// Judges a saying "True" or "False", which opens its pairs.
pub fn say(tab: BrowserTab, saying: Saying, answer: Str) {
  tab.click(css("#saying-{saying.name} .choices button", text: answer))
}
