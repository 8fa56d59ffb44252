// The essay's walk, which keeps Mabel framed as she is in the first portrait.
must not panic

import ./bench { Bench, first_shot }
import ./optics { Lens }
import ./shot { Shot }

// The lenses that can frame Mabel as the first portrait does. A shorter one would have to stand too
// near the hollyhock.
pub type PortraitLens = Int where 37 <= it <= 200

// The bench from which the essay's walk to this lens sets out. If the reader's own changes have put
// the first portrait out of reach, it starts over from there, but she keeps her limit. If that's
// following the sensor, it follows it to full frame.
pub fn starting_point(bench: Bench, focal_length: PortraitLens) -> Bench {
  claim never panics
  claim terminates

  // Whatever she did before, the walk ends on the first portrait's framing and garden, with her
  // limit.
  spec mabel = 30 * focal_length
  claim result.adjusted(:focal_length, focal_length) is some(end)
    and end.shot.lens.focal_length == focal_length
    and end.shot.lens.focus == mabel
    and end.shot.viewpoint.subject == mabel
    and end.shot.viewpoint.flower == mabel - 700
    and end.shot.viewpoint.tree == mabel + 6000
    and end.shot.sensor == :full
    and end.shot.limit == bench.limit_on(:full)

  // Like any other change of sensor, it leaves her own sensor's limit there for her to go back to.
  claim result.scaling == bench.scaling and result.limit_on(bench.shot.sensor) == bench.shot.limit

  // She loses her own settings only if she has to.
  spec now = bench.shot.viewpoint
  spec can_go_on = now.flower == now.subject - 700
    and now.tree == now.subject + 6000
    and bench.shot.sensor == :full
    and focal_length * now.subject / bench.shot.lens.focal_length == mabel
    and bench.has_room_at(mabel)
  claim if can_go_on {
    result.shot == Shot { ..bench.shot, lens: Lens { ..bench.shot.lens, focus: now.subject } }
      and result.camera_place == bench.camera_place
  } else {
    result.shot == Shot { ..first_shot, limit: bench.limit_on(:full) }
  }

  distance = focal_length * first_shot.viewpoint.subject / first_shot.lens.focal_length
  portrait = shot.portrait(focal_length, bench.shot.lens.f_number, distance)
  var start = copy bench
  start.keep_framing(true)
  if start.adjusted(:focal_length, focal_length)?.shot
      != Shot { ..portrait, limit: bench.shot.limit } {
    start = bench.loaded_with_her_limit(first_shot)
    start.keep_framing(true)
  }

  start
}
