// How quantities are written. Lengths aren't rounded, so two that differ never look the same.
import ./optics { Zone }
import ./scene { Thing }
import ./shot { Shot }

pub fn meters(millimeters: Int) -> Text { "{decimal(millimeters, 3)} m" }

pub fn microns(count: Int) -> Text { "{count.with_commas()} µm" }

pub fn f_stop(tenths: Int) -> Text { "f/{decimal(tenths, 1)}" }

pub fn depth(zone: Zone) -> Text {
  millimeters = zone.depth() else return "endless"
  if millimeters < 1000 { "{decimal(millimeters, 1)} cm" } else { meters(millimeters) }
}

pub fn extent(zone: Zone) -> Text {
  "{meters(zone.near)} to {zone.far.map(far => meters(far)) else "the horizon"}"
}

pub fn sharp_things(shot: Shot) -> Text {
  match Thing.all.filter(thing => shot.is_sharp(thing)) {
    [] => "nothing is sharp"
    [one] => "only {one.phrase} is sharp"
    [one, other] => "{one.phrase} and {other.phrase} are sharp"
    else => "all three are sharp"
  }
}

const pairs: List<(Thing, Thing)> = [(:flower, :subject), (:flower, :tree), (:subject, :tree)]

pub fn overlaps(shot: Shot) -> Text {
  found = pairs.filter(((near, far)) => shot.overlaps(near, far))
  if found.is_empty() { return "nothing overlaps" }
  found.map(((near, far)) => "{near.phrase} overlaps {far.phrase}").join(", and ")
}

// Writes `units` with this many decimal places, less any zeros at the end.
fn decimal(units: Int, places: Int) -> Text {
  if places == 0 { return units.with_commas() }
  if units % 10 == 0 { return decimal(units / 10, places - 1) }
  one = 10.pow(places)
  "{(units / one).with_commas()}.{(units % one).zero_pad(places)}"
}

expect [3000, 2300, 3053, 400].map(meters) == ["3 m", "2.3 m", "3.053 m", "0.4 m"]
expect [14, 20, 100].map(f_stop) == ["f/1.4", "f/2", "f/10"]
expect depth(Zone { near: 2949, far: 3053 }) == "10.4 cm"
expect extent(Zone { near: 1500, far: none }) == "1.5 m to the horizon"
