// The limits on half size, APS-C and full frame.
fn limits(limit: BlurLimit, sensor: Sensor) -> List<Int> {
  Sensor.all.map(other => Int(Scaling { limit, sensor }.limit_on(other)))
}

test "a limit is in proportion to the sensor's width" {
  expect limits(30, :full) == [15, 20, 30] and limits(30, :half) == [30, 40, 60]
}

test "a limit goes to the nearest micron, and a half goes up" {
  expect limits(25, :full) == [13, 17, 25] and limits(32, :full) == [16, 21, 32]
  expect limits(11, :crop) == [8, 11, 17]
}

test "a limit stops at the slider's ends" {
  expect limits(60, :half) == [60, 80, 100] and limits(100, :half) == [100, 100, 100]
  expect limits(8, :full) == [5, 5, 8] and limits(5, :full) == [5, 5, 5]
}
