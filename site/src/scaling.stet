// How a blur limit is carried from one sensor to another.
must not panic

import ./optics { BlurLimit }
import ./shot { Sensor, Shot }

// A limit, and the sensor that it was chosen for. Every sensor's limit is worked out from these,
// and not from the sensor before it, so nothing is lost to rounding or at the slider's ends.
pub data Scaling { limit: BlurLimit, sensor: Sensor }

pub fn Scaling.of(shot: Shot) -> Scaling { Scaling { limit: shot.limit, sensor: shot.sensor } }

pub fn Scaling.limit_on(self, sensor: Sensor) -> BlurLimit {
  claim never panics
  claim terminates

  // It's in proportion to the width, to the nearest micron with halves rounded up, unless the
  // slider ends first. Here the exact limit is multiplied by twice the first sensor's width.
  spec exact = 2 * @limit * sensor.width
  claim result == 5 or (2 * result - 1) * @sensor.width <= exact
  claim result == 100 or exact < (2 * result + 1) * @sensor.width

  // Her own sensor has just her limit.
  claim if sensor == @sensor { result == @limit }

  ((2 * @limit * sensor.width + @sensor.width) / (2 * @sensor.width)).clamp(5, 100)
}

pub proof fn a_smaller_sensor_never_has_a_looser_limit(
  chosen: Scaling,
  small: Sensor,
  big: Sensor,
) {
  require small.width <= big.width
  claim chosen.limit_on(small) <= chosen.limit_on(big)
}
