// How quantities are written. Lengths aren't rounded, so two that differ never look the same.
must not panic

import ./numerals { Amount, amount_in, read_number, thousandths, whole, with_unit }
import ./optics { BlurLimit, FNumber, Lens, Zone }
import ./scene { Thing }
import ./shot { Shot }

pub fn meters(millimeters: Amount) -> Text {
  claim never panics
  claim terminates
  claim amount_in(result, "m") == millimeters

  with_unit(thousandths(millimeters), "m")
}

pub fn millimeters(count_of_microns: Amount) -> Text {
  claim never panics
  claim terminates
  claim amount_in(result, "mm") == count_of_microns

  with_unit(thousandths(count_of_microns), "mm")
}

pub fn microns(count: Int) -> Text {
  claim never panics
  claim terminates
  claim amount_in(result, "µm") == 1000 * count

  with_unit(whole(count), "µm")
}

pub fn f_stop(tenths: FNumber) -> Text {
  claim never panics
  claim terminates
  claim result.starts_with("f/") and read_number(result.bytes[2..]) == 100 * tenths

  "f/{thousandths(100 * tenths)}"
}

pub fn depth(zone: Zone) -> Text {
  claim never panics
  claim terminates
  claim if zone.depth() is some(length) {
    if length == 0 {
      result == "under 2 mm"
    } else {
      amount_in(result, "m") == length or amount_in(result, "cm") == 100 * length
    }
  } else {
    result == "endless"
  }

  // Every lens has some depth of field, so the reader is never told that it has none.
  claim amount_in(result, "m") != 0 and amount_in(result, "cm") != 0

  length = zone.depth() else return "endless"
  if length == 0 { return "under 2 mm" }
  if length < 1000 { with_unit(thousandths(100 * length), "cm") } else { meters(length) }
}

// The true depth is 2 h s (s − f) / (h² − (s − f)²), in the terms of the lemma that this uses.
pub proof fn under_2_mm_is_said_only_when_true(lens: Lens, limit: BlurLimit) {
  spec h = 10_000 * lens.focal_length * lens.focal_length
  spec reach = limit * lens.f_number * (lens.focus - lens.focal_length)
  claim if depth(lens.sharp_zone(limit)) == "under 2 mm" {
    0 < 2 * h * lens.focus * reach < 2 * (h * h - reach * reach)
  }

  optics.depth_is_short_by_less_than_2_mm(lens, limit)
}

pub fn extent(zone: Zone) -> Text {
  claim never panics
  claim terminates
  claim if zone.far is some(far) {
    result == "{meters(zone.near)} to {meters(far)}"
  } else {
    result == "{meters(zone.near)} to the horizon"
  }

  "{meters(zone.near)} to {zone.far.map(far => meters(far)) else "the horizon"}"
}

// What a screen reader is told about a picture.
pub fn description(shot: Shot) -> Text {
  claim never panics
  claim terminates
  claim result
    == "the hollyhock is {shot.label(:flower)}, Mabel is {shot.label(:subject)}, "
      + "the tree is {shot.label(:tree)}"

  Thing.all.map(thing => "{thing.phrase} is {shot.label(thing)}").join(", ")
}

pub fn sharp_things(shot: Shot) -> Text {
  claim never panics
  claim terminates
  claim result == match (shot.is_sharp(:flower), shot.is_sharp(:subject), shot.is_sharp(:tree)) {
    (false, false, false) => "nothing is sharp"
    (true, false, false) => "only the hollyhock is sharp"
    (false, true, false) => "only Mabel is sharp"
    (false, false, true) => "only the tree is sharp"
    (true, true, false) => "the hollyhock and Mabel are sharp"
    (true, false, true) => "the hollyhock and the tree are sharp"
    (false, true, true) => "Mabel and the tree are sharp"
    (true, true, true) => "all three are sharp"
  }

  match Thing.all.filter(thing => shot.is_sharp(thing)) {
    [] => "nothing is sharp"
    [one] => "only {one.phrase} is sharp"
    [one, other] => "{one.phrase} and {other.phrase} are sharp"
    else => "all three are sharp"
  }
}

pub fn overlaps(shot: Shot) -> Text {
  claim never panics
  claim terminates
  claim result
    == match (
      shot.overlaps(:flower, :subject),
      shot.overlaps(:flower, :tree),
      shot.overlaps(:subject, :tree),
    ) {
      (false, false, false) => "nothing overlaps"
      (true, false, false) => "the hollyhock overlaps Mabel"
      (false, true, false) => "the hollyhock overlaps the tree"
      (false, false, true) => "Mabel overlaps the tree"
      (true, true, false) => "the hollyhock overlaps Mabel, and the hollyhock overlaps the tree"
      (true, false, true) => "the hollyhock overlaps Mabel, and Mabel overlaps the tree"
      (false, true, true) => "the hollyhock overlaps the tree, and Mabel overlaps the tree"
      (true, true, true) => "the hollyhock overlaps Mabel, and the hollyhock overlaps the tree, and Mabel overlaps the tree"
    }

  var text = ""
  add_overlap(edit text, shot, :flower, :subject)
  add_overlap(edit text, shot, :flower, :tree)
  add_overlap(edit text, shot, :subject, :tree)
  if text.is_empty() { "nothing overlaps" } else { text }
}

fn add_overlap(edit text: Text, shot: Shot, near: Thing, far: Thing) {
  if not shot.overlaps(near, far) { return }
  if not text.is_empty() { text.add(", and ") }
  text.add("{near.phrase} overlaps {far.phrase}")
}

pub proof fn only_the_viewpoint_decides_the_caption(one: Shot, other: Shot) {
  require one.viewpoint == other.viewpoint
  claim overlaps(one) == overlaps(other)
}

expect [3000, 2300, 3053, 400].map(meters) == ["3 m", "2.3 m", "3.053 m", "0.4 m"]
expect [14, 20, 100].map(f_stop) == ["f/1.4", "f/2", "f/10"]
expect depth(Zone { near: 2949, far: 3053 }) == "10.4 cm"
expect depth(Zone { near: 400, far: 401 }) == "0.1 cm"
expect extent(Zone { near: 1500, far: none }) == "1.5 m to the horizon"

expect [10, 50, 1010, 14_000, 1_234_500].map(meters)
  == ["0.01 m", "0.05 m", "1.01 m", "14 m", "1,234.5 m"]
