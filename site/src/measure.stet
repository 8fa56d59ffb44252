// What a saying predicts, as something that can be measured in a pair of pictures.
import ./scene { Thing }
import ./shot { Shot }
import ./words

pub table Prediction | label: Str {
  more_blur          | "The tree's blur circle"
  less_detail        | "How much tree a circle covers"
  more_depth         | "Depth of field"
  less_depth         | "Depth of field"
  looming_tree       | "The tree's height against Mabel's"
  third_in_front     | "Sharp zone in front of the focus"
}

// It takes at least a tenth more before anyone at the club would notice. A float can't hold 1.1,
// so this multiplies by whole numbers.
fn is_noticeably_more(larger: F64, smaller: F64) -> Bool {
  larger > smaller and 10.0 * larger >= 11.0 * smaller
}

// Whether the prediction comes true, going from picture `a` to picture `b`.
pub fn Prediction.holds(self, a: Shot, b: Shot) -> Bool {
  (before, after) = (@measure(a), @measure(b))
  match self {
    :more_blur | :less_detail | :more_depth | :looming_tree => is_noticeably_more(after, before)
    :less_depth => is_noticeably_more(before, after)
    :third_in_front => [before, after].all(
      share => not is_noticeably_more(3.0 * share, 1.0) and not is_noticeably_more(1.0, 3.0 * share)
    )
  }
}

fn Prediction.measure(self, shot: Shot) -> F64 {
  zone = shot.sharp_zone()
  depth = zone.depth().map(millimeters => F64(millimeters)) else F64.infinity()
  match self {
    :more_blur => F64(shot.blur(:tree))
    :less_detail => shot.blur_on_tree()
    :more_depth | :less_depth => depth
    :looming_tree => apparent_height(shot, :tree) / apparent_height(shot, :subject)
    :third_in_front => F64(shot.lens.focus - zone.near) / depth
  }
}

pub fn Prediction.reading(self, shot: Shot) -> Text {
  match self {
    :more_blur => words.microns(shot.blur(:tree))
    :less_detail => "{(@measure(shot) / 10.0).to_fixed(1)} cm"
    :more_depth | :less_depth => words.depth(shot.sharp_zone())
    :looming_tree | :third_in_front => "{(100.0 * @measure(shot)).to_fixed(0)}%"
  }
}

fn apparent_height(shot: Shot, thing: Thing) -> F64 {
  top = thing.outline().map(shape => shape.top + shape.radius).max()
    else panic("an outline is empty")
  F64(top) / F64(shot.distance(thing))
}
