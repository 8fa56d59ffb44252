// Which settings differ between two pictures, and which are held constant.
must not panic

import ./shot { Sensor, Shot }
import ./words

// The last two follow from the others. They're listed because photographers hold them constant.
pub table Setting | label: Str {
  focal_length    | "Focal length"
  f_number        | "F-number"
  distance        | "Distance to Mabel"
  focus           | "Focus"
  flower_gap      | "Hollyhock to Mabel"
  tree_gap        | "Mabel to tree"
  sensor          | "Sensor"
  limit           | "Blur limit"
  opening         | "Opening's width"
  framing         | "View's width at Mabel"
}

pub fn Setting.value(self, shot: Shot) -> Int {
  (lens, viewpoint) = (shot.lens, shot.viewpoint)
  match self {
    :focal_length => lens.focal_length
    :f_number => lens.f_number
    :distance => viewpoint.subject
    :focus => lens.focus
    :flower_gap => viewpoint.subject - viewpoint.flower
    :tree_gap => viewpoint.tree - viewpoint.subject
    :sensor => Int(shot.sensor)
    :limit => shot.limit
    :opening => 10_000 * lens.focal_length / lens.f_number
    :framing => shot.sensor.width * viewpoint.subject * (lens.focus - lens.focal_length)
      / (lens.focal_length * lens.focus)
  }
}

pub fn Setting.reading(self, shot: Shot) -> Text {
  value = @value(shot)
  match self {
    :focal_length => "{value} mm"
    :f_number => words.f_stop(value)
    :distance | :focus | :flower_gap | :tree_gap | :framing => words.meters(value)
    :sensor => shot.sensor.label
    :limit => words.microns(value)
    :opening => "{(F64(value) / 1000.0).to_fixed(1)} mm"
  }
}

pub fn differences(a: Shot, b: Shot) -> List<Setting> {
  claim never panics
  claim terminates
  claim every setting: Setting {
    result.has(setting) == (setting.value(a) != setting.value(b))
  }

  // Nothing is changed behind the reader's back: whatever isn't listed is the same in both shots.
  claim result.has(:focal_length) or a.lens.focal_length == b.lens.focal_length
  claim result.has(:f_number) or a.lens.f_number == b.lens.f_number
  claim result.has(:focus) or a.lens.focus == b.lens.focus
  claim result.has(:sensor) or a.sensor == b.sensor
  claim result.has(:limit) or a.limit == b.limit
  claim result.has(:distance)
    or result.has(:flower_gap)
    or result.has(:tree_gap)
    or a.viewpoint == b.viewpoint

  // This one fails if a Shot ever gains a field that has no Setting.
  claim result.is_empty() == (a == b)

  Setting.all.filter(setting => setting.value(a) != setting.value(b))
}

pub fn constants(a: Shot, b: Shot) -> List<Setting> {
  claim never panics
  claim terminates
  claim every setting: Setting { result.has(setting) != differences(a, b).has(setting) }

  Setting.all.filter(setting => setting.value(a) == setting.value(b))
}
