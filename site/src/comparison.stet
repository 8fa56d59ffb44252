// Which settings differ between two pictures, and which are held constant.
must not panic

import fields
import ./numerals { amount_in, read_number }
import ./shot { Sensor, Shot }
import ./words

// The last two follow from the others. They're listed because photographers hold them constant.
pub table Setting | label: Str {
  focal_length    | "Focal length"
  f_number        | "F-number"
  distance        | "Distance to Mabel"
  focus           | "Focus"
  flower_gap      | "Hollyhock to Mabel"
  tree_gap        | "Mabel to tree"
  sensor          | "Sensor"
  limit           | "Blur limit"
  opening         | "Opening's width"
  framing         | "View's width at Mabel"
}

// A setting's exact value, as a dividend and a divisor. Only the two widths can be fractions.
fn Setting.fraction(self, shot: Shot) -> (Int, Int) {
  (lens, viewpoint) = (shot.lens, shot.viewpoint)
  match self {
    :focal_length => (lens.focal_length, 1)
    :f_number => (lens.f_number, 1)
    :distance => (viewpoint.subject, 1)
    :focus => (lens.focus, 1)
    :flower_gap => (viewpoint.subject - viewpoint.flower, 1)
    :tree_gap => (viewpoint.tree - viewpoint.subject, 1)
    :sensor => (Int(shot.sensor), 1)
    :limit => (shot.limit, 1)
    :opening => (10_000 * lens.focal_length, lens.f_number)
    :framing => (
      shot.sensor.width * viewpoint.subject * (lens.focus - lens.focal_length),
      lens.focal_length * lens.focus,
    )
  }
}

// The value that's written.
pub fn Setting.value(self, shot: Shot) -> Int {
  claim never panics
  claim terminates

  // The opening is f / N wide, and the view w d (s − f) / (f s) for a sensor of width w and Mabel
  // at d. They're rounded down, to the micron and the millimeter.
  spec f = shot.lens.focal_length
  spec s = shot.lens.focus
  claim if self == :opening { is_rounded_down(result, 10_000 * f, shot.lens.f_number) }
  claim if self == :framing {
    is_rounded_down(result, shot.sensor.width * shot.viewpoint.subject * (s - f), f * s)
  }

  (dividend, divisor) = @fraction(shot)
  dividend / divisor
}

// Whether a setting is greater in one shot than in another, by however little.
fn Setting.is_greater(self, one: Shot, other: Shot) -> Bool {
  claim never panics
  claim terminates

  // The widths are compared before any rounding, with their divisors multiplied out.
  spec f = one.lens.focal_length
  spec s = one.lens.focus
  spec g = other.lens.focal_length
  spec t = other.lens.focus
  claim result == match self {
    :opening => f * other.lens.f_number > g * one.lens.f_number
    :framing => one.sensor.width * one.viewpoint.subject * (s - f) * (g * t)
      > other.sensor.width * other.viewpoint.subject * (t - g) * (f * s)
    else => @value(one) > @value(other)
  }

  // What's written as greater really is.
  claim if @value(one) > @value(other) { result }

  (one_dividend, one_divisor) = @fraction(one)
  (other_dividend, other_divisor) = @fraction(other)
  proof rounding_keeps_order(one_dividend, one_divisor, other_dividend, other_divisor)
  one_dividend * other_divisor > other_dividend * one_divisor
}

proof fn rounding_keeps_order(p: Int, q: Int, r: Int, s: Int) {
  require p >= 0 and q > 0 and r >= 0 and s > 0
  claim if p / q > r / s { p * s > r * q }

  if p / q > r / s { prove p * s >= p / q * q * s }
}

fn Setting.differs(self, a: Shot, b: Shot) -> Bool { @is_greater(a, b) or @is_greater(b, a) }

spec fn is_rounded_down(quotient: Int, dividend: Int, divisor: Int) -> Bool {
  quotient * divisor <= dividend < (quotient + 1) * divisor
}

pub fn Setting.reading(self, shot: Shot) -> Text {
  claim never panics
  claim terminates

  // It reads back as what the shot really has, in the unit that it names.
  claim match self {
    :focal_length => amount_in(result, "mm") == 1000 * shot.lens.focal_length
    :f_number =>
      result.starts_with("f/") and read_number(result.bytes[2..]) == 100 * shot.lens.f_number
    :distance => amount_in(result, "m") == shot.viewpoint.subject
    :focus => amount_in(result, "m") == shot.lens.focus
    :flower_gap => amount_in(result, "m") == shot.viewpoint.subject - shot.viewpoint.flower
    :tree_gap => amount_in(result, "m") == shot.viewpoint.tree - shot.viewpoint.subject
    :sensor => result == shot.sensor.label
    :limit => amount_in(result, "µm") == 1000 * shot.limit
    :opening => amount_in(result, "mm") == @value(shot)
    :framing => amount_in(result, "m") == @value(shot)
  }

  value = @value(shot)
  match self {
    :focal_length => words.millimeters(1000 * value)
    :f_number => words.f_stop(value)
    :distance | :focus | :flower_gap | :tree_gap | :framing => words.meters(value)
    :sensor => shot.sensor.label
    :limit => words.microns(value)
    :opening => words.millimeters(value)
  }
}

// Once a value has been rounded, no difference is lost in the writing, and none is made up.
pub proof fn readings_differ_just_when_values_do(setting: Setting, a: Shot, b: Shot) {
  claim (setting.reading(a) == setting.reading(b)) == (setting.value(a) == setting.value(b))
}

pub fn differences(a: Shot, b: Shot) -> List<Setting> {
  claim never panics
  claim terminates
  claim every setting: Setting {
    result.has(setting) == (setting.is_greater(a, b) or setting.is_greater(b, a))
  }

  // Nothing is changed behind the reader's back: whatever isn't listed is the same in both shots.
  claim result.has(:focal_length) or a.lens.focal_length == b.lens.focal_length
  claim result.has(:f_number) or a.lens.f_number == b.lens.f_number
  claim result.has(:focus) or a.lens.focus == b.lens.focus
  claim result.has(:sensor) or a.sensor == b.sensor
  claim result.has(:limit) or a.limit == b.limit
  claim result.has(:distance)
    or result.has(:flower_gap)
    or result.has(:tree_gap)
    or a.viewpoint == b.viewpoint

  // This one fails if a Shot ever gains a field that has no Setting.
  claim result.is_empty() == (a == b)

  Setting.all.filter(setting => setting.differs(a, b))
}

pub fn constants(a: Shot, b: Shot) -> List<Setting> {
  claim never panics
  claim terminates
  claim every setting: Setting { result.has(setting) != differences(a, b).has(setting) }

  // A constant is written once, and that's true of both pictures.
  claim every setting in result { setting.reading(a) == setting.reading(b) }

  Setting.all.filter(setting => not setting.differs(a, b))
}

// A row of the table that the reader sees.
pub data Change { setting: Text, a: Text, b: Text }
pub Change is fields.Fields

fn Setting.change(self, a: Shot, b: Shot) -> Change {
  claim never panics
  claim terminates
  claim result.setting == @label and result.a == @reading(a)

  // B has its own value, unless that would read as A's. Then it says which way it differs, which
  // only a width ever needs to.
  claim if @reading(a) != @reading(b) { result.b == @reading(b) }
  claim if @reading(a) == @reading(b) and @differs(a, b) {
    self is :opening | :framing
      and (result.b == "a shade wider") == @is_greater(b, a)
      and (result.b == "a shade narrower") == @is_greater(a, b)
  }

  in_b = if @value(a) != @value(b) {
    @reading(b)
  } else if @is_greater(b, a) {
    "a shade wider"
  } else {
    "a shade narrower"
  }

  Change { setting: @label, a: @reading(a), b: in_b }
}

pub fn changes(a: Shot, b: Shot) -> List<Change> {
  claim never panics
  claim terminates

  // Each setting that differs has a row, and there are no others.
  spec listed = differences(a, b)
  claim result.size == listed.size
  claim every i, setting in listed { result[i] == setting.change(a, b) }

  // No row hides its difference by saying the same thing twice.
  claim every change in result { change.a != change.b }

  differences(a, b).map(setting => setting.change(a, b))
}
