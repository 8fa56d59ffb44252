// The five figures that the page gives for a picture, and the verdict on each for a pair. The
// essay, the sayings and a reader's pair all take them from here.
import fields
import ./numerals { Amount, amount_in, read_number, tenths, whole, with_unit }
import ./scene { Thing }
import ./shot { Shot }
import ./words

pub table Figure | label: Str {
  circle         | "The tree's blur circle"
  circle_share   | "That circle against the picture's width"
  tree_covered   | "How much tree a circle covers"
  depth          | "Depth of field"
  tree_height    | "The tree's height against Mabel's"
}

pub table Verdict | label: Str {
  more_in_a       | "More in A"
  more_in_b       | "More in B"
  same            | "About the same"
}

// A figure as it's written, counted in its smallest step, so 2.6% is 26. A depth is in millimeters,
// and is none if it's endless.
fn Figure.amount(self, shot: Shot) -> Amount? {
  claim if self == :circle { result == shot.blur(:tree) }
  claim if self == :depth { result == shot.sharp_zone().depth() }

  // A micron to the millimeter is a tenth of a percent, and a half is rounded up.
  spec width = shot.sensor.width
  claim if self == :circle_share {
    result is some(share)
      and (2 * share - 1) * width <= 2 * shot.blur(:tree) < (2 * share + 1) * width
  }

  match self {
    :circle => shot.blur(:tree)
    :circle_share => (2 * shot.blur(:tree) + shot.sensor.width) / (2 * shot.sensor.width)
    :tree_covered => nearest_tenths(shot.blur_on_tree() / 10.0)
    :depth => try shot.sharp_zone().depth()
    :tree_height =>
      nearest_whole(100.0 * (apparent_height(shot, :tree) / apparent_height(shot, :subject)))
  }
}

fn apparent_height(shot: Shot, thing: Thing) -> F64 {
  top = thing.outline().map(shape => shape.top + shape.radius).max()
    else panic("an outline is empty")
  F64(top) / F64(shot.distance(thing))
}

fn nearest_whole(value: F64) -> Amount {
  value.round().to_int(low: 0) else panic("{value} isn't an amount")
}

// Rounds as `to_fixed(1)` does. The float for 5.05 is a little under it, but ten times that float
// is rounded up to 50.5. `mul_add` doesn't round its product, so it can tell.
fn nearest_tenths(value: F64) -> Amount {
  count = nearest_whole(10.0 * value)
  if value.mul_add(10.0, 0.5 - F64(count)) < 0.0 { count - 1 } else { count }
}

pub fn Figure.reading(self, shot: Shot) -> Text {
  claim match @amount(shot) {
    none => self == :depth and result == "endless"
    some(amount) => if self == :depth and amount == 0 {
      result == "under 2 mm"
    } else {
      @number_in(result) == amount * @step()
    }
  }

  amount = @amount(shot) else return words.depth(shot.sharp_zone())
  match self {
    :circle => words.microns(amount)
    :circle_share => "{tenths(amount)}%"
    :tree_covered => with_unit(tenths(amount), "cm")
    :depth => words.depth(shot.sharp_zone())
    :tree_height => "{whole(amount)}%"
  }
}

// It takes at least a tenth more before anyone at the club would notice.
pub fn is_noticeably_more(larger: Int, smaller: Int) -> Bool {
  larger > smaller and larger - smaller >= smaller.ceil_div(10)
}

// That rule for a figure's amounts, where a depth can also be endless or too thin to measure.
fn Figure.is_more(self, one: Amount?, other: Amount?) -> Bool {
  smaller = other else return false
  larger = one else return true

  // A depth of zero is written "under 2 mm", so it may be as much as a depth of 0.2 cm.
  if self == :depth and smaller == 0 { return larger > 2 }
  is_noticeably_more(larger, smaller)
}

// This goes by the figures as they're written, so that a reader can check it.
pub fn Figure.verdict(self, a: Shot, b: Shot) -> Verdict {
  (in_a, in_b) = (@amount(a), @amount(b))
  if @is_more(in_a, in_b) { return :more_in_a }
  if @is_more(in_b, in_a) { :more_in_b } else { :same }
}

// A row of the table that the reader sees.
pub data Finding { figure: Text, a: Text, b: Text, verdict: Text }
pub Finding is fields.Fields

pub fn Figure.finding(self, a: Shot, b: Shot) -> Finding {
  claim result.figure == @label and result.a == @reading(a) and result.b == @reading(b)

  // The verdict is the one that a reader would reach from the two texts beside it.
  claim (result.verdict == "More in A") == @reads_as_more(result.a, result.b)
  claim (result.verdict == "More in B") == @reads_as_more(result.b, result.a)
  claim result.verdict is "More in A" | "More in B" | "About the same"

  // She's never told that two figures that look alike differ, or that the smaller one is more.
  claim if result.a == result.b { result.verdict == "About the same" }
  claim if @number_in(result.a) is some(in_a) and @number_in(result.b) is some(in_b) {
    (result.verdict != "More in A" or in_a > in_b)
      and (result.verdict != "More in B" or in_b > in_a)
  }

  Finding { figure: @label, a: @reading(a), b: @reading(b), verdict: @verdict(a, b).label }
}

pub proof fn swapping_only_swaps_the_verdict(figure: Figure, a: Shot, b: Shot) {
  claim if figure.finding(a, b) returns before and figure.finding(b, a) returns after {
    after.figure == before.figure
      and after.a == before.b
      and after.b == before.a
      and (after.verdict == "More in A") == (before.verdict == "More in B")
      and (after.verdict == "More in B") == (before.verdict == "More in A")
      and (after.verdict == "About the same") == (before.verdict == "About the same")
  }
}

// The rule for a verdict, which looks at nothing but what's written.
spec fn Figure.reads_as_more(self, one: [u8], other: [u8]) -> Bool {
  if other == "endless" or one == "under 2 mm" { return false }
  if one == "endless" { return true }
  larger = @number_in(one) else return false
  if other == "under 2 mm" { return larger > 200 }
  smaller = @number_in(other) else return false
  larger > smaller and 10 * (larger - smaller) >= smaller
}

// The number that a reader sees in a figure, in thousandths of a micron, a percent or a centimeter.
spec fn Figure.number_in(self, text: [u8]) -> Int? {
  match self {
    :circle => amount_in(text, "µm")
    :circle_share | :tree_height => read_number(try text.strip_suffix("%"))
    :tree_covered => amount_in(text, "cm")
    :depth => if amount_in(text, "m") is some(length) {
      100 * length
    } else {
      amount_in(text, "cm")
    }
  }
}

// How many of those thousandths a figure's smallest step is.
spec fn Figure.step(self) -> Int {
  if self is :circle | :tree_height { 1000 } else { 100 }
}
