// What a saying predicts, as something that can be measured in a pair of pictures.
import ./figures { Figure, is_noticeably_more }
import ./shot { Shot }

pub type Prediction = more(Figure) | less(Figure) | third_in_front

pub fn Prediction.label(self) -> Str {
  match self {
    :more(figure) | :less(figure) => figure.label
    :third_in_front => "Sharp zone in front of the focus"
  }
}

pub fn Prediction.reading(self, shot: Shot) -> Text {
  match self {
    :more(figure) | :less(figure) => figure.reading(shot)
    :third_in_front => {
      depth = shot.sharp_zone().depth() else return "0%"
      "{(100.0 * (F64(depth_in_front(shot)) / F64(depth))).to_fixed(0)}%"
    }
  }
}

// Whether the prediction comes true, going from picture `a` to picture `b`.
pub fn Prediction.holds(self, a: Shot, b: Shot) -> Bool {
  match self {
    :more(figure) => figure.verdict(a, b) == :more_in_b
    :less(figure) => figure.verdict(a, b) == :more_in_a
    :third_in_front => has_a_third_in_front(a) and has_a_third_in_front(b)
  }
}

fn has_a_third_in_front(shot: Shot) -> Bool {
  depth = shot.sharp_zone().depth() else return false
  thrice = 3 * depth_in_front(shot)
  not is_noticeably_more(thrice, depth) and not is_noticeably_more(depth, thrice)
}

fn depth_in_front(shot: Shot) -> Int { shot.lens.focus - shot.sharp_zone().near }
