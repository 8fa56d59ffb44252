// The camera that the reader handles: where it stands in the garden, and what each control does.
must not panic

import ./optics { BlurLimit, Distance, FNumber, FocalLength, closest, farthest }
import ./scene { Thing }
import ./shot { Sensor, Shot, Viewpoint }

pub table Control | label: Str {
  focus           | "Focus"
  opening         | "Opening"
  focal_length    | "Focal length"
  walk            | "Distance to Mabel"
  limit           | "Blur limit"
  sensor          | "Sensor"
  flower          | "Hollyhock"
  subject         | "Mabel"
  tree            | "Tree"
}

pub table mover(thing: Thing) -> Control {
  :flower  => :flower
  :subject => :subject
  :tree    => :tree
}

// A focal length and a distance. Any other pair in the same proportion shows Mabel at the same
// size.
pub data Framing { focal_length: FocalLength, distance: Distance }

pub fn Framing.distance_for(self, focal_length: FocalLength) -> Int {
  focal_length * @distance / @focal_length
}

pub type Bench {
  pub readonly shot: Shot,
  // How far the camera is from the far end of the garden.
  pub readonly camera_place: Distance,
  // The framing that's being kept while the reader walks, if any.
  pub readonly framing: Framing? = none,
}
  // Nothing leaves the garden.
  claim @shot.viewpoint.tree <= @camera_place and @shot.lens.focus <= @camera_place
  // While a framing is kept, Mabel is in focus, and the distance is in proportion to the lens.
  claim if @framing is some(kept) {
    @shot.lens.focus == @shot.viewpoint.subject
      and @shot.viewpoint.subject == @shot.lens.focal_length * kept.distance / kept.focal_length
  }

pub const first_shot = shot.portrait(100, 20, 3000)

const middle_of_garden = farthest / 2

// Sets up a shot, with Mabel as near the middle of the garden as it allows.
pub fn Bench.new(shot: Shot) -> Bench {
  claim never panics
  claim terminates
  claim result.shot == shot

  needed = max(shot.viewpoint.tree, shot.lens.focus)
  Bench { shot, camera_place: (middle_of_garden + shot.viewpoint.subject).clamp(needed, farthest) }
}

pub fn Bench.value(self, control: Control) -> Int {
  match control {
    :focus => @shot.lens.focus
    :opening => @shot.lens.f_number
    :focal_length => @shot.lens.focal_length
    :walk | :subject => @shot.viewpoint.subject
    :limit => @shot.limit
    :sensor => Int(@shot.sensor)
    :flower => @shot.viewpoint.flower
    :tree => @shot.viewpoint.tree
  }
}

pub fn Bench.keep_framing(edit self, is_kept: Bool) {
  if is_kept {
    @shot.lens.focus = @shot.viewpoint.subject
    @framing = Framing { focal_length: @shot.lens.focal_length, distance: @shot.viewpoint.subject }
  } else {
    @framing = none
  }
}

// The bench once a control has this value, or none if the lens or the garden doesn't allow it.
pub fn Bench.adjusted(self, control: Control, value: Int) -> Bench? {
  claim never panics
  claim terminates

  // A zoom moves neither the camera nor anything else, unless the reader asked to keep her framing.
  claim if control == :focal_length and @framing is none {
    (result is none) == (FocalLength.of(value) is none)
  }

  claim if control == :focal_length and @framing is none and result is some(after) {
    after.shot.lens.focal_length == value
      and after.shot.viewpoint == @shot.viewpoint
      and after.camera_place == @camera_place
  }

  var shot = copy @shot
  var framing = copy @framing
  Viewpoint { flower, subject, tree } = @shot.viewpoint
  match control {
    :focus => shot.lens.focus = try Distance.of(value)
    :opening => shot.lens.f_number = try FNumber.of(value)
    :focal_length => {
      if @framing is some(kept) { return @reframed(kept, value) }
      shot.lens.focal_length = try FocalLength.of(value)
    }
    :walk => {
      distance = try Distance.of(value)
      kept = @framing else return @walked(distance)
      return @reframed(kept, (distance * kept.focal_length).ceil_div(kept.distance))
    }
    :limit => shot.limit = try BlurLimit.of(value)
    :sensor => shot.sensor = try Sensor.all.get(value)
    :flower => shot.viewpoint = try viewpoint(value, subject, tree)
    :subject => shot.viewpoint = try viewpoint(flower, value, tree)
    :tree => shot.viewpoint = try viewpoint(flower, subject, value)
  }

  if max(shot.viewpoint.tree, shot.lens.focus) > @camera_place { return none }

  // These change Mabel's size or blur her, so they let go of the framing.
  if control is :focus | :sensor | :subject and shot != @shot { framing = none }
  Bench { shot, camera_place: @camera_place, framing }
}

// Moves the camera to this distance from Mabel. The focus stays on the same spot in the garden, as
// long as the lens can focus that close.
fn Bench.walked(self, distance: Distance) -> Bench? {
  Viewpoint { flower, subject, tree } = @shot.viewpoint
  stride = distance - subject
  var shot = copy @shot
  shot.viewpoint = try viewpoint(flower + stride, distance, tree + stride)
  shot.lens.focus = try Distance.of(max(closest, shot.lens.focus + stride))
  Bench { shot, camera_place: try Distance.of(@camera_place + stride) }
}

fn Bench.reframed(self, kept: Framing, wanted: Int) -> Bench? {
  focal_length = try FocalLength.of(wanted)
  moved = try @walked(try Distance.of(kept.distance_for(focal_length)))
  var shot = copy moved.shot
  shot.lens.focal_length = focal_length
  shot.lens.focus = shot.viewpoint.subject
  Bench { shot, camera_place: moved.camera_place, framing: kept }
}

fn viewpoint(flower: Int, subject: Int, tree: Int) -> Viewpoint? {
  if not (closest <= flower < subject < tree <= farthest) { return none }
  Viewpoint { flower, subject, tree }
}
