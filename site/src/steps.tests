// Helpers with which the page tests do what a reader would.
import test_tabs { BrowserTab, css, wait }
import ./reading { figure, slider_figure }
import ./sayings { Saying }
import ./shot { Sensor }

// Puts a slider's thumb on one of its notches, counting from 0. To set a value, use those below.
pub fn set_notch(tab: BrowserTab, slider: Str, notch: Int) { tab.type(slider, "{notch}") }

// Each of these sets its slider in one step, so no value on the way can disturb another setting.
fn set_by_notch(tab: BrowserTab, slider: Str, wanted: F64, notch: F64) {
  set_notch(tab, slider, notch.round().to_int_clamped())
  expect slider_figure(tab, slider) == wanted
}

// The notches are 0.1 m apart, from 0.4 m.
pub fn set_focus(tab: BrowserTab, meters: F64) {
  set_by_notch(tab, "Focus", meters, 10.0 * (meters - 0.4))
}

// The notches are 0.1 m apart, from 1.1 m, while the hollyhock is in its usual place.
pub fn set_distance(tab: BrowserTab, meters: F64) {
  set_by_notch(tab, "Distance to Mabel", meters, 10.0 * (meters - 1.1))
}

const f_numbers = [
  1.4, 1.6, 1.8, 2.0, 2.2, 2.5, 2.8, 3.2, 3.5, 4.0, 4.5, 5.0, 5.6, 6.3, 7.1, 8.0, 9.0, 10.0, 11.0,
  13.0, 14.0, 16.0, 18.0, 20.0, 22.0,
]

pub fn set_opening(tab: BrowserTab, f_number: F64) {
  notch = f_numbers.find(f_number) else panic("f/{f_number} isn't a notch")
  set_by_notch(tab, "Opening", f_number, F64(notch))
}

pub fn set_limit(tab: BrowserTab, microns: Int) {
  set_by_notch(tab, "Blur limit", F64(microns), F64(microns - 5))
}

// This counts from the thumb, since the first notch changes while Mabel's size is being kept.
pub fn set_focal_length(tab: BrowserTab, millimeters: Int) {
  stride = F64(millimeters) - slider_figure(tab, "Focal length")
  set_by_notch(tab, "Focal length", F64(millimeters), figure(tab.value("Focal length")) + stride)
}

pub fn set_lens(tab: BrowserTab, focal_length: Int, f_number: F64) {
  set_focal_length(tab, focal_length)
  set_opening(tab, f_number)
}

pub fn set_sensor(tab: BrowserTab, sensor: Sensor) { set_notch(tab, "Sensor", Int(sensor)) }

// Drags from one point of a drawing to another, in the drawing's own units.
pub fn drag_in(tab: BrowserTab, drawing: Str, from: (F64, F64), to: (F64, F64)) {
  tab.point_at(css(drawing), from.0, from.1)
  tab.pointer_down()
  tab.point_at(css(drawing), to.0, to.1)
  tab.pointer_up()
}

// Presses one of the essay's buttons, and waits until its move is over.
pub fn watch(tab: BrowserTab, button: Str) {
  tab.set_frame_rate(10)
  tab.click(button)
  wait(2500ms)
}

// Judges a saying "True" or "False", which opens its pairs.
pub fn say(tab: BrowserTab, saying: Saying, answer: Str) {
  tab.click(css("#saying-{saying.name} .choices button", text: answer))
}
