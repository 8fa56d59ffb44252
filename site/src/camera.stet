// The state of the reader's camera. Every slider, handle and button changes it through this file.
import ./bench { Bench, Control, first_shot }
import ./notches
import ./shot { Sensor, Shot }
import ./words

pub var setup = Bench(first_shot)
pub live current = @setup.shot

// Turns a control to the notch that's nearest to `wanted`.
pub fn turn(control: Control, wanted: Int) {
  notch = notches.nearest(notches.all(@setup, control), wanted) else return
  set(control, notch)
}

fn set(control: Control, value: Int) { @setup = @setup.adjusted(control, value) else return }

pub fn keep_framing(is_kept: Bool) { @setup.keep_framing(is_kept) }

pub fn load(shot: Shot) { @setup = Bench(shot) }

// A control's value, in words.
pub fn reading(control: Control) -> Text {
  value = @setup.value(control)
  match control {
    :focus | :walk | :flower | :subject | :tree => words.meters(value)
    :opening => words.f_stop(value)
    :focal_length => "{value} mm"
    :limit => words.microns(value)
    :sensor => Sensor.all[value].label
  }
}
