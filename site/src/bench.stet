// The camera that the reader handles: where it stands in the garden, and what its switches do.
// What a slider or a handle does is in adjusting.stet, and what that promises is in
// bench_rules.stet.
must not panic

part adjusting, bench_rules

import ./optics { BlurLimit, Distance, FNumber, FocalLength, Lens, closest, farthest }
import ./scaling { Scaling }
import ./scene { Thing }
import ./shot { Sensor, Shot, Viewpoint }
import ./words

pub table Control | label: Str {
  focus           | "Focus"
  opening         | "Opening"
  focal_length    | "Focal length"
  walk            | "Distance to Mabel"
  limit           | "Blur limit"
  sensor          | "Sensor"
  flower          | "Hollyhock"
  subject         | "Mabel"
  tree            | "Tree"
}

pub table mover(thing: Thing) -> Control {
  :flower  => :flower
  :subject => :subject
  :tree    => :tree
}

// A focal length and a distance. Any other pair in the same proportion shows Mabel at the same
// size.
pub data Framing { focal_length: FocalLength, distance: Distance }

pub fn Framing.distance_for(self, focal_length: FocalLength) -> Int {
  focal_length * @distance / @focal_length
}

pub type Bench {
  pub readonly shot: Shot,
  // How far the camera is from the far end of the garden.
  pub readonly camera_place: Distance,
  // The framing that's being kept while the reader walks, if any.
  pub readonly framing: Framing? = none,
  // What the limit is scaled from while it follows the sensor, if it does.
  pub readonly scaling: Scaling? = none,
}
  // Nothing leaves the garden.
  claim @shot.viewpoint.tree <= @camera_place and @shot.lens.focus <= @camera_place
  // While a framing is kept, Mabel is in focus, and the distance is in proportion to the lens.
  claim if @framing is some(kept) {
    @shot.lens.focus == @shot.viewpoint.subject
      and @shot.viewpoint.subject == @shot.lens.focal_length * kept.distance / kept.focal_length
  }
  // That holds the view's width at Mabel to half a percent. It goes as (s − f) / f, and here both
  // widths are multiplied by both focal lengths.
  claim if @framing is some(kept) {
    width_then = (kept.distance - kept.focal_length) * @shot.lens.focal_length
    width_now = (@shot.lens.focus - @shot.lens.focal_length) * kept.focal_length
    200 * (width_now - width_then).abs() < width_then
  }
  // While the limit follows the sensor, it never depends on which sensors came before.
  claim if @scaling is some(chosen) { @shot.limit == chosen.limit_on(@shot.sensor) }

pub const first_shot = shot.portrait(100, 20, 3000)

const middle_of_garden = farthest / 2

// Where the camera stands for a shot, with Mabel as near the middle of the garden as it allows.
fn place_for(shot: Shot) -> Distance {
  needed = max(shot.viewpoint.tree, shot.lens.focus)
  (middle_of_garden + shot.viewpoint.subject).clamp(needed, farthest)
}

pub fn Bench.new(shot: Shot) -> Bench {
  claim never panics
  claim terminates
  claim result.shot == shot and result.framing is none and result.scaling is none

  Bench { shot, camera_place: place_for(shot) }
}

pub fn Bench.value(self, control: Control) -> Int {
  match control {
    :focus => @shot.lens.focus
    :opening => @shot.lens.f_number
    :focal_length => @shot.lens.focal_length
    :walk | :subject => @shot.viewpoint.subject
    :limit => @shot.limit
    :sensor => Int(@shot.sensor)
    :flower => @shot.viewpoint.flower
    :tree => @shot.viewpoint.tree
  }
}

pub fn Bench.keep_framing(edit self, is_kept: Bool) {
  claim never panics
  claim terminates

  // Turning it on focuses on Mabel, at the size that she has now. Nothing else changes.
  spec before = old @shot
  spec focus = if is_kept { before.viewpoint.subject } else { before.lens.focus }
  claim @shot == Shot { ..before, lens: Lens { ..before.lens, focus } }
  claim @camera_place == old @camera_place and @scaling == old @scaling
  claim if is_kept {
    @framing == Framing { focal_length: before.lens.focal_length, distance: focus }
  } else {
    @framing is none
  }

  if is_kept {
    @shot.lens.focus = @shot.viewpoint.subject
    @framing = Framing { focal_length: @shot.lens.focal_length, distance: @shot.viewpoint.subject }
  } else {
    @framing = none
  }
}

pub fn Bench.scale_limit(edit self, is_scaled: Bool) {
  claim never panics
  claim terminates

  // Turning it on goes on from the limit and the sensor that she has now. Nothing else changes.
  claim @shot == old @shot and @camera_place == old @camera_place and @framing == old @framing
  claim if is_scaled {
    @scaling == Scaling { limit: @shot.limit, sensor: @shot.sensor }
  } else {
    @scaling is none
  }

  @scaling = if is_scaled { Scaling.of(@shot) } else { none }
}

// The bench once a whole shot is loaded. If the limit was following the sensor, it goes on from the
// shot's own.
pub fn Bench.loaded(self, shot: Shot) -> Bench {
  claim never panics
  claim terminates
  claim result.shot == shot and result.framing is none
  claim result.camera_place == Bench(shot).camera_place
  claim if @scaling is none {
    result.scaling is none
  } else {
    result.scaling == Scaling { limit: shot.limit, sensor: shot.sensor }
  }

  var bench = Bench(shot)
  bench.scale_limit(@scaling is not none)
  bench
}

// The same, but she keeps her limit, and what it's scaled from.
pub fn Bench.loaded_with_her_limit(self, shot: Shot) -> Bench {
  limit = @limit_on(shot.sensor)
  Bench { ..self, shot: Shot { ..shot, limit }, camera_place: place_for(shot), framing: none }
}

// The limit that the camera would have with this sensor.
pub fn Bench.limit_on(self, sensor: Sensor) -> BlurLimit {
  claim never panics
  claim terminates
  claim if @scaling is some(chosen) {
    result == chosen.limit_on(sensor)
  } else {
    result == @shot.limit
  }

  chosen = @scaling else return @shot.limit
  chosen.limit_on(sensor)
}
