// The values that a control stops at when it's dragged, or stepped with a key.
import ./bench { Bench, Control, a_control_takes_the_value_that_it_has }
import ./optics { farthest }
import ./shot { Sensor }

// Thirds of a stop, as they're marked on a camera.
const f_numbers: List<Int> = [
  14, 16, 18, 20, 22, 25, 28, 32, 35, 40, 45, 50, 56, 63, 71, 80, 90, 100, 110, 130, 140, 160, 180,
  200, 220,
]

// The things and the focus share one grid on the ground, so the focus can land right on each.
const grid = 100

// The values that a control can take just now, from the least to the greatest. A button or a walk
// can leave it between the usual ones, and then there's a notch there too.
pub fn all(bench: Bench, control: Control) -> List<Int> {
  // A slider has a place for the value that it's showing, and none for one that would be refused.
  claim result.has(bench.value(control))
  claim every value in result { bench.adjusted(control, value) is not none }

  proof a_control_takes_the_value_that_it_has(bench, control)
  now = bench.value(control)
  allowed = candidates(bench, control).filter(value => bench.adjusted(control, value) is not none)
  allowed.filter(value => value < now) + [now] + allowed.filter(value => value > now)
}

fn candidates(bench: Bench, control: Control) -> List<Int> {
  match control {
    :opening => f_numbers
    :focal_length => steps(24, 200, 1)
    :limit => steps(5, 100, 1)
    :sensor => Sensor.all.map(sensor => Int(sensor))
    :walk => {
      kept = bench.framing else return steps(0, farthest, grid)
      steps(24, 200, 1).map(focal_length => kept.distance_for(focal_length))
    }
    :focus | :flower | :subject | :tree => steps(bench.camera_place % grid, farthest, grid)
  }
}

fn steps(first: Int, last: Int, step: Int) -> List<Int> {
  List.filled_by((last - first) / step + 1, i => first + i * step)
}

pub fn nearest(values: [Int], wanted: Int) -> Int? {
  values.min_by(value => (value - wanted).abs())
}

// The next notch above or below a control's value, or none at the end of its travel.
pub fn next(bench: Bench, control: Control, is_upward: Bool) -> Int? {
  now = bench.value(control)
  values = all(bench, control)
  if is_upward {
    values.first_where(value => value > now)
  } else {
    values.last_where(value => value < now)
  }
}
