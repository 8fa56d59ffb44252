// How quantities are written. Lengths aren't rounded, so two that differ never look the same.
must not panic

import ./optics { FNumber, Zone }
import ./scene { Thing }
import ./shot { Shot }

pub fn meters(millimeters: Int) -> Text { "{thousandths(millimeters)} m" }

pub fn microns(count: Int) -> Text { "{count.with_commas()} µm" }

pub fn f_stop(tenths: FNumber) -> Text { "f/{thousandths(100 * tenths)}" }

pub fn depth(zone: Zone) -> Text {
  millimeters = zone.depth() else return "endless"
  if millimeters < 1000 { "{thousandths(100 * millimeters)} cm" } else { meters(millimeters) }
}

pub fn extent(zone: Zone) -> Text {
  "{meters(zone.near)} to {zone.far.map(far => meters(far)) else "the horizon"}"
}

pub fn sharp_things(shot: Shot) -> Text {
  match Thing.all.filter(thing => shot.is_sharp(thing)) {
    [] => "nothing is sharp"
    [one] => "only {one.phrase} is sharp"
    [one, other] => "{one.phrase} and {other.phrase} are sharp"
    else => "all three are sharp"
  }
}

const pairs: List<(Thing, Thing)> = [(:flower, :subject), (:flower, :tree), (:subject, :tree)]

pub fn overlaps(shot: Shot) -> Text {
  found = pairs.filter(((near, far)) => shot.overlaps(near, far))
  if found.is_empty() { return "nothing overlaps" }
  found.map(((near, far)) => "{near.phrase} overlaps {far.phrase}").join(", and ")
}

// Writes a count of thousandths as a decimal, with no zeros at the end of its fraction.
fn thousandths(count: Int) -> Text {
  (whole, rest) = ((count / 1000).with_commas(), count % 1000)
  if rest == 0 { return whole }
  if rest % 100 == 0 { return "{whole}.{rest / 100}" }
  if rest % 10 == 0 { return "{whole}.{(rest / 10).zero_pad(2)}" }
  "{whole}.{rest.zero_pad(3)}"
}

expect [3000, 2300, 3053, 400].map(meters) == ["3 m", "2.3 m", "3.053 m", "0.4 m"]
expect [14, 20, 100].map(f_stop) == ["f/1.4", "f/2", "f/10"]
expect depth(Zone { near: 2949, far: 3053 }) == "10.4 cm"
expect extent(Zone { near: 1500, far: none }) == "1.5 m to the horizon"

expect [10, 50, 1010, 14_000, 1_234_500].map(meters)
  == ["0.01 m", "0.05 m", "1.01 m", "14 m", "1,234.5 m"]
