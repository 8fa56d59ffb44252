// Which settings differ between two pictures, and which are held constant.
must not panic

import fields
import ./numerals { amount_in, read_number }
import ./shot { Sensor, Shot }
import ./words

// The last two follow from the others. They're listed because photographers hold them constant.
pub table Setting | label: Str {
  focal_length    | "Focal length"
  f_number        | "F-number"
  distance        | "Distance to Mabel"
  focus           | "Focus"
  flower_gap      | "Hollyhock to Mabel"
  tree_gap        | "Mabel to tree"
  sensor          | "Sensor"
  limit           | "Blur limit"
  opening         | "Opening's width"
  framing         | "View's width at Mabel"
}

pub fn Setting.value(self, shot: Shot) -> Int {
  claim never panics
  claim terminates

  // The opening is f / N wide, and the view w d (s − f) / (f s) for a sensor of width w and Mabel
  // at d. They're rounded down, to the micron and the millimeter.
  spec f = shot.lens.focal_length
  spec s = shot.lens.focus
  claim if self == :opening { is_rounded_down(result, 10_000 * f, shot.lens.f_number) }
  claim if self == :framing {
    is_rounded_down(result, shot.sensor.width * shot.viewpoint.subject * (s - f), f * s)
  }

  (lens, viewpoint) = (shot.lens, shot.viewpoint)
  match self {
    :focal_length => lens.focal_length
    :f_number => lens.f_number
    :distance => viewpoint.subject
    :focus => lens.focus
    :flower_gap => viewpoint.subject - viewpoint.flower
    :tree_gap => viewpoint.tree - viewpoint.subject
    :sensor => Int(shot.sensor)
    :limit => shot.limit
    :opening => 10_000 * lens.focal_length / lens.f_number
    :framing => shot.sensor.width * viewpoint.subject * (lens.focus - lens.focal_length)
      / (lens.focal_length * lens.focus)
  }
}

spec fn is_rounded_down(quotient: Int, dividend: Int, divisor: Int) -> Bool {
  quotient * divisor <= dividend < (quotient + 1) * divisor
}

pub fn Setting.reading(self, shot: Shot) -> Text {
  claim never panics
  claim terminates

  // It reads back as what the shot really has, in the unit that it names.
  claim match self {
    :focal_length => amount_in(result, "mm") == 1000 * shot.lens.focal_length
    :f_number =>
      result.starts_with("f/") and read_number(result.bytes[2..]) == 100 * shot.lens.f_number
    :distance => amount_in(result, "m") == shot.viewpoint.subject
    :focus => amount_in(result, "m") == shot.lens.focus
    :flower_gap => amount_in(result, "m") == shot.viewpoint.subject - shot.viewpoint.flower
    :tree_gap => amount_in(result, "m") == shot.viewpoint.tree - shot.viewpoint.subject
    :sensor => result == shot.sensor.label
    :limit => amount_in(result, "µm") == 1000 * shot.limit
    :opening => amount_in(result, "mm") == @value(shot)
    :framing => amount_in(result, "m") == @value(shot)
  }

  value = @value(shot)
  match self {
    :focal_length => words.millimeters(1000 * value)
    :f_number => words.f_stop(value)
    :distance | :focus | :flower_gap | :tree_gap | :framing => words.meters(value)
    :sensor => shot.sensor.label
    :limit => words.microns(value)
    :opening => words.millimeters(value)
  }
}

// No difference is lost in the writing, and none is made up.
pub proof fn readings_differ_just_when_values_do(setting: Setting, a: Shot, b: Shot) {
  claim (setting.reading(a) == setting.reading(b)) == (setting.value(a) == setting.value(b))
}

pub fn differences(a: Shot, b: Shot) -> List<Setting> {
  claim never panics
  claim terminates
  claim every setting: Setting {
    result.has(setting) == (setting.value(a) != setting.value(b))
  }

  // Nothing is changed behind the reader's back: whatever isn't listed is the same in both shots.
  claim result.has(:focal_length) or a.lens.focal_length == b.lens.focal_length
  claim result.has(:f_number) or a.lens.f_number == b.lens.f_number
  claim result.has(:focus) or a.lens.focus == b.lens.focus
  claim result.has(:sensor) or a.sensor == b.sensor
  claim result.has(:limit) or a.limit == b.limit
  claim result.has(:distance)
    or result.has(:flower_gap)
    or result.has(:tree_gap)
    or a.viewpoint == b.viewpoint

  // This one fails if a Shot ever gains a field that has no Setting.
  claim result.is_empty() == (a == b)

  Setting.all.filter(setting => setting.value(a) != setting.value(b))
}

pub fn constants(a: Shot, b: Shot) -> List<Setting> {
  claim never panics
  claim terminates
  claim every setting: Setting { result.has(setting) != differences(a, b).has(setting) }

  Setting.all.filter(setting => setting.value(a) == setting.value(b))
}

// A row of the table that the reader sees.
pub data Change { setting: Text, a: Text, b: Text }
pub Change is fields.Fields

pub fn changes(a: Shot, b: Shot) -> List<Change> {
  claim never panics
  claim terminates

  // Each setting that differs has a row, with each picture's own value, and there are no others.
  spec listed = differences(a, b)
  claim result.size == listed.size
  claim every i, setting in listed {
    result[i] == Change { setting: setting.label, a: setting.reading(a), b: setting.reading(b) }
  }

  // No row hides its difference by saying the same thing twice.
  claim every change in result { change.a != change.b }

  differences(a, b)
    .map(setting => Change { setting: setting.label, a: setting.reading(a), b: setting.reading(b) })
}
