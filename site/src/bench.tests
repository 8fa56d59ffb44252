import ./notches

pub fn moved(bench: Bench, control: Control, value: Int) -> Bench {
  bench.adjusted(control, value) else panic("{control.name} refused {value}")
}

fn framed() -> Bench {
  var bench = Bench(first_shot)
  bench.keep_framing(true)
  bench
}

test "walking leaves the garden and the focused spot where they were" {
  bench = moved(moved(Bench(first_shot), :focus, 9000), :walk, 5000)
  expect bench.shot.viewpoint == Viewpoint { flower: 4300, subject: 5000, tree: 11_000 }
  expect bench.shot.lens.focus == 11_000 and bench.camera_place == 12_000
}

test "walking past the focused spot leaves the lens at its closest focus" {
  expect moved(moved(Bench(first_shot), :focus, 1000), :walk, 1500).shot.lens.focus == 400
}

test "nothing passes through anything else, or leaves the garden" {
  bench = Bench(first_shot)
  expect bench.adjusted(:flower, 3000) is none and bench.adjusted(:subject, 9000) is none
  expect bench.adjusted(:tree, 10_100) is none and bench.adjusted(:focus, 10_100) is none
  expect bench.adjusted(:walk, 1000) is none and bench.adjusted(:walk, 7100) is none
}

test "with the framing kept, a walk zooms and a zoom walks" {
  expect moved(framed(), :walk, 6000).shot == shot.portrait(200, 20, 6000)
  expect moved(framed(), :focal_length, 50).shot == shot.portrait(50, 20, 1500)
}

test "the framing is let go only by a change that would spoil it" {
  expect moved(framed(), :focus, 2300).framing is none
  expect moved(framed(), :subject, 3100).framing is none
  expect moved(framed(), :sensor, 0).framing is none
  expect moved(framed(), :focus, 3000).framing is not none
  expect moved(moved(framed(), :opening, 80), :tree, 5000).framing is not none
}

// Drags a control to a point along its travel.
data Drag { control: Control, along: u8 }

fn dragged(bench: Bench, drag: Drag) -> Bench {
  values = notches.all(bench, drag.control)
  moved(bench, drag.control, values[(values.size - 1) * drag.along / 255])
}

test "a kept framing holds Mabel's size to half a percent" (before: [Drag; 4], after: [Drag; 4]) {
  var bench = Bench(first_shot)
  for drag in before { bench = dragged(bench, drag) }
  bench.keep_framing(true)
  field = bench.shot.field_width(:subject)
  for drag in after {
    bench = dragged(bench, drag)
    if bench.framing is none { return }
    expect (bench.shot.field_width(:subject) / field - 1.0).abs() < 0.005
  }
}

pub fn scaled(limit: BlurLimit, sensor: Sensor) -> Bench {
  var bench = Bench(Shot { ..first_shot, limit, sensor })
  bench.scale_limit(true)
  bench
}

test "every limit comes back with its sensor, after both of the others" {
  for limit in 5..=100 {
    for sensor in Sensor.all {
      start = scaled(limit, sensor)
      var bench = copy start
      for step in 1..=3 { bench = moved(bench, :sensor, (Int(sensor) + step) % 3) }
      expect bench == start
    }
  }
}

test "the scaling goes on from a limit that's moved, and not from one that's only touched" {
  small = moved(scaled(25, :full), :sensor, 0)
  expect small.shot.limit == 13
  expect moved(moved(small, :limit, 14), :sensor, 2).shot.limit == 28
  expect moved(moved(small, :limit, 13), :sensor, 2).shot.limit == 25
}

test "the scaling goes on from a shot that's loaded, if it was on" {
  small = Shot { ..first_shot, sensor: :half }
  expect scaled(10, :full).loaded(small) == scaled(30, :half)
  expect Bench(first_shot).loaded(small) == Bench(small)
}
