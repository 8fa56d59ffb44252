// The picture in the essay's part on zooming, which boxes the reader's own.
must not panic

import ./bench { Bench }
import ./optics { Lens }
import ./scene { Thing }
import ./shot { Sensor, Shot }

// The most that the camera can take in from where it stands, with as little blur as it can have.
pub fn of(bench: Bench) -> Shot {
  claim never panics
  claim terminates
  claim result.viewpoint == bench.shot.viewpoint and result.sensor == :full
  claim result.lens == Lens { focal_length: 24, f_number: 220, focus: bench.shot.lens.focus }

  // A thing in it is sharp just when it fits the limit that she'd get by choosing full frame.
  claim bench.adjusted(:sensor, Int(Sensor.full)) is some(chosen) and every thing: Thing {
    result.is_sharp(thing) == (result.blur(thing) <= chosen.shot.limit)
  }

  lens = Lens { ..bench.shot.lens, focal_length: 24, f_number: 220 }
  Shot { lens, viewpoint: bench.shot.viewpoint, sensor: :full, limit: bench.limit_on(:full) }
}

// Trying another sensor never changes what's said of the widest view, which stays on full frame.
pub proof fn no_sensor_changes_the_widest_view(bench: Bench, sensor: Sensor) {
  claim bench.adjusted(:sensor, Int(sensor)) is some(after) and of(after) == of(bench)
}
