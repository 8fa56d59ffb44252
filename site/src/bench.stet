// The camera that the reader handles: where it stands in the garden, and what each control does.
must not panic

import ./optics { BlurLimit, Distance, FNumber, FocalLength, Lens, closest, farthest }
import ./scaling { Scaling }
import ./scene { Thing }
import ./shot { Sensor, Shot, Viewpoint }
import ./words

pub table Control | label: Str {
  focus           | "Focus"
  opening         | "Opening"
  focal_length    | "Focal length"
  walk            | "Distance to Mabel"
  limit           | "Blur limit"
  sensor          | "Sensor"
  flower          | "Hollyhock"
  subject         | "Mabel"
  tree            | "Tree"
}

pub table mover(thing: Thing) -> Control {
  :flower  => :flower
  :subject => :subject
  :tree    => :tree
}

// A focal length and a distance. Any other pair in the same proportion shows Mabel at the same
// size.
pub data Framing { focal_length: FocalLength, distance: Distance }

pub fn Framing.distance_for(self, focal_length: FocalLength) -> Int {
  focal_length * @distance / @focal_length
}

pub type Bench {
  pub readonly shot: Shot,
  // How far the camera is from the far end of the garden.
  pub readonly camera_place: Distance,
  // The framing that's being kept while the reader walks, if any.
  pub readonly framing: Framing? = none,
  // What the limit is scaled from while it follows the sensor, if it does.
  pub readonly scaling: Scaling? = none,
}
  // Nothing leaves the garden.
  claim @shot.viewpoint.tree <= @camera_place and @shot.lens.focus <= @camera_place
  // While a framing is kept, Mabel is in focus, and the distance is in proportion to the lens.
  claim if @framing is some(kept) {
    @shot.lens.focus == @shot.viewpoint.subject
      and @shot.viewpoint.subject == @shot.lens.focal_length * kept.distance / kept.focal_length
  }
  // That holds the view's width at Mabel to half a percent. It goes as (s − f) / f, and here both
  // widths are multiplied by both focal lengths.
  claim if @framing is some(kept) {
    width_then = (kept.distance - kept.focal_length) * @shot.lens.focal_length
    width_now = (@shot.lens.focus - @shot.lens.focal_length) * kept.focal_length
    200 * (width_now - width_then).abs() < width_then
  }
  // While the limit follows the sensor, it never depends on which sensors came before.
  claim if @scaling is some(chosen) { @shot.limit == chosen.limit_on(@shot.sensor) }

pub const first_shot = shot.portrait(100, 20, 3000)

const middle_of_garden = farthest / 2

// Where the camera stands for a shot, with Mabel as near the middle of the garden as it allows.
fn place_for(shot: Shot) -> Distance {
  needed = max(shot.viewpoint.tree, shot.lens.focus)
  (middle_of_garden + shot.viewpoint.subject).clamp(needed, farthest)
}

pub fn Bench.new(shot: Shot) -> Bench {
  claim never panics
  claim terminates
  claim result.shot == shot and result.framing is none and result.scaling is none

  Bench { shot, camera_place: place_for(shot) }
}

pub fn Bench.value(self, control: Control) -> Int {
  match control {
    :focus => @shot.lens.focus
    :opening => @shot.lens.f_number
    :focal_length => @shot.lens.focal_length
    :walk | :subject => @shot.viewpoint.subject
    :limit => @shot.limit
    :sensor => Int(@shot.sensor)
    :flower => @shot.viewpoint.flower
    :tree => @shot.viewpoint.tree
  }
}

pub fn Bench.keep_framing(edit self, is_kept: Bool) {
  claim never panics
  claim terminates

  // Turning it on focuses on Mabel, at the size that she has now. Nothing else changes.
  spec before = old @shot
  spec focus = if is_kept { before.viewpoint.subject } else { before.lens.focus }
  claim @shot == Shot { ..before, lens: Lens { ..before.lens, focus } }
  claim @camera_place == old @camera_place and @scaling == old @scaling
  claim if is_kept {
    @framing == Framing { focal_length: before.lens.focal_length, distance: focus }
  } else {
    @framing is none
  }

  if is_kept {
    @shot.lens.focus = @shot.viewpoint.subject
    @framing = Framing { focal_length: @shot.lens.focal_length, distance: @shot.viewpoint.subject }
  } else {
    @framing = none
  }
}

pub fn Bench.scale_limit(edit self, is_scaled: Bool) {
  claim never panics
  claim terminates

  // Turning it on goes on from the limit and the sensor that she has now. Nothing else changes.
  claim @shot == old @shot and @camera_place == old @camera_place and @framing == old @framing
  claim if is_scaled {
    @scaling == Scaling { limit: @shot.limit, sensor: @shot.sensor }
  } else {
    @scaling is none
  }

  @scaling = if is_scaled { Scaling.of(@shot) } else { none }
}

// The bench once a whole shot is loaded. If the limit was following the sensor, it goes on from the
// shot's own.
pub fn Bench.loaded(self, shot: Shot) -> Bench {
  claim never panics
  claim terminates
  claim result.shot == shot and result.framing is none
  claim result.camera_place == Bench(shot).camera_place
  claim if @scaling is none {
    result.scaling is none
  } else {
    result.scaling == Scaling { limit: shot.limit, sensor: shot.sensor }
  }

  var bench = Bench(shot)
  bench.scale_limit(@scaling is not none)
  bench
}

// The same, but she keeps her limit, and what it's scaled from.
pub fn Bench.loaded_with_her_limit(self, shot: Shot) -> Bench {
  limit = @limit_on(shot.sensor)
  Bench { ..self, shot: Shot { ..shot, limit }, camera_place: place_for(shot), framing: none }
}

// The limit that the camera would have with this sensor.
pub fn Bench.limit_on(self, sensor: Sensor) -> BlurLimit {
  claim never panics
  claim terminates
  claim if @scaling is some(chosen) {
    result == chosen.limit_on(sensor)
  } else {
    result == @shot.limit
  }

  chosen = @scaling else return @shot.limit
  chosen.limit_on(sensor)
}

// The bench once a control has this value, or none if the lens or the garden doesn't allow it.
pub fn Bench.adjusted(self, control: Control, value: Int) -> Bench? {
  claim never panics
  claim terminates

  claim (result is not none) == @allows(control, value)

  // The control gets its value, and the others keep theirs unless they're tied to it.
  claim if result is some(after) { after.has_reached(control, value) }
  claim if result is some(after) {
    every other: Control {
      @may_change(control, other) or after.value(other) == @value(other)
    }
  }

  // Whatever is tied to what, the reader never loses the limit, f-number or sensor that she chose.
  // The limit only differs on another sensor, and only if she has asked for that.
  claim if result is some(after) {
    (control == :limit or after.shot.limit == @limit_on(after.shot.sensor))
      and (control == :opening or after.shot.lens.f_number == @shot.lens.f_number)
      and (control == :sensor or after.shot.sensor == @shot.sensor)
  }

  // A thing stays on its spot in the garden, unless it's the one that is being moved.
  claim if result is some(after) {
    every thing: Thing {
      control == mover(thing) or after.place(thing) == @place(thing)
    }
  }

  // Only a walk moves the camera, and the focus then stays on its spot if the lens can reach it.
  claim if result is some(after) {
    stride = after.camera_place - @camera_place
    if @is_walk(control) {
      after.shot.lens.focus == max(closest, @shot.lens.focus + stride)
    } else {
      stride == 0
    }
  }

  // The framing is let go just when the focus, the sensor or Mabel has really changed.
  claim if result is some(after) {
    is_spoiled = control is :focus | :sensor | :subject and value != @value(control)
    if is_spoiled { after.framing is none } else { after.framing == @framing }
  }

  // No control starts or stops the scaling. It goes on from a new limit just when she has moved it.
  claim if result is some(after) {
    if @scaling is not none and control == :limit and value != @shot.limit {
      after.scaling == Scaling { limit: after.shot.limit, sensor: @shot.sensor }
    } else {
      after.scaling == @scaling
    }
  }

  // A zoom moves neither the camera nor anything else, unless the reader asked to keep her framing.
  claim if control == :focal_length and @framing is none {
    (result is none) == (FocalLength.of(value) is none)
  }

  claim if control == :focal_length and @framing is none and result is some(after) {
    after.shot.lens.focal_length == value
      and after.shot.viewpoint == @shot.viewpoint
      and after.camera_place == @camera_place
  }

  // If a zoom leaves the camera where it was, the page names the same overlaps as before.
  claim if control == :focal_length
      and result is some(after)
      and after.camera_place == @camera_place {
    words.overlaps(after.shot) == words.overlaps(@shot)
  }

  var shot = copy @shot
  var framing = copy @framing
  var scaling = copy @scaling
  Viewpoint { flower, subject, tree } = @shot.viewpoint
  match control {
    :focus => shot.lens.focus = try Distance.of(value)
    :opening => shot.lens.f_number = try FNumber.of(value)
    :focal_length => {
      if @framing is some(kept) { return @reframed(kept, value) }
      shot.lens.focal_length = try FocalLength.of(value)
    }
    :walk => {
      distance = try Distance.of(value)
      kept = @framing else return @walked(distance)
      return @reframed(kept, (distance * kept.focal_length).ceil_div(kept.distance))
    }
    :limit => {
      shot.limit = try BlurLimit.of(value)
      if scaling is not none and shot != @shot { scaling = Scaling.of(shot) }
    }
    :sensor => {
      shot.sensor = try Sensor.all.get(value)
      shot.limit = @limit_on(shot.sensor)
    }
    :flower => shot.viewpoint = try viewpoint(value, subject, tree)
    :subject => shot.viewpoint = try viewpoint(flower, value, tree)
    :tree => shot.viewpoint = try viewpoint(flower, subject, value)
  }

  if max(shot.viewpoint.tree, shot.lens.focus) > @camera_place { return none }

  // These change Mabel's size or blur her, so they let go of the framing.
  if control is :focus | :sensor | :subject and shot != @shot { framing = none }
  Bench { shot, camera_place: @camera_place, framing, scaling }
}

pub proof fn a_control_takes_the_value_that_it_has(bench: Bench, control: Control) {
  claim bench.adjusted(control, bench.value(control)) is not none

  // With a framing kept, the distance that it's at leads back to the focal length that it has.
  if bench.framing is some(kept) {
    prove (bench.shot.viewpoint.subject * kept.focal_length).ceil_div(kept.distance)
      == bench.shot.lens.focal_length
  }
}

// She may turn anything but the limit, to any values and as often as she likes. Whenever she's back
// on her own sensor, she has the limit that she had.
pub proof fn coming_back_to_a_sensor_gives_its_limit_back(bench: Bench, turns: [(Control, Int)]) {
  require every turn in turns { turn.0 != :limit }

  spec end = bench.after_turns(turns)
  claim end.limit_on(bench.shot.sensor) == bench.shot.limit
  claim if end.shot.sensor == bench.shot.sensor { end.shot.limit == bench.shot.limit }

  if turns.size > 0 {
    coming_back_to_a_sensor_gives_its_limit_back(bench, turns[..turns.size - 1])
  }
}

// A turn that's refused changes nothing.
spec fn Bench.after_turns(self, turns: [(Control, Int)]) -> Bench {
  (control, value) = turns.last() else return self
  before = @after_turns(turns[..turns.size - 1])
  before.adjusted(control, value) else before
}

spec fn Bench.allows(self, control: Control, value: Int) -> Bool {
  Viewpoint { flower, subject, tree } = @shot.viewpoint
  match control {
    :focus => closest <= value <= @camera_place
    :opening => 14 <= value <= 220
    :focal_length => @allows_lens(value)
    :walk => {
      kept = @framing else return @has_room_at(value)
      closest <= value <= farthest
        and @allows_lens((value * kept.focal_length).ceil_div(kept.distance))
    }
    :limit => 5 <= value <= 100
    :sensor => 0 <= value < Sensor.all.size
    :flower => closest <= value < subject
    :subject => flower < value < tree
    :tree => subject < value <= @camera_place
  }
}

spec fn Bench.allows_lens(self, focal_length: Int) -> Bool {
  if not (24 <= focal_length <= 200) { return false }
  kept = @framing else return true
  @has_room_at(focal_length * kept.distance / kept.focal_length)
}

// Whether the camera can stand this far from Mabel: clear of the hollyhock, and in the garden.
pub spec fn Bench.has_room_at(self, distance: Int) -> Bool {
  @place(:flower) + closest <= @place(:subject) + distance <= farthest
}

// How far a thing is from the far end of the garden.
spec fn Bench.place(self, thing: Thing) -> Int { @camera_place - @shot.distance(thing) }

// A walk that keeps a framing stops at the first whole focal length that takes it far enough.
spec fn Bench.has_reached(self, control: Control, value: Int) -> Bool {
  if control == :walk and @framing is some(kept) {
    (@shot.lens.focal_length - 1) * kept.distance / kept.focal_length < value <= @value(:walk)
  } else {
    @value(control) == value
  }
}

spec fn Bench.is_walk(self, control: Control) -> Bool {
  control == :walk or (control == :focal_length and @framing is not none)
}

// Whether turning one control may change what another reads. Distances are read from the camera,
// so a walk changes them all.
spec fn Bench.may_change(self, turned: Control, other: Control) -> Bool {
  turned == other or match other {
    :opening | :sensor => false
    :limit => turned == :sensor and @scaling is not none
    :focal_length => turned == :walk and @framing is not none
    :focus | :flower | :tree => @is_walk(turned)
    :walk | :subject => @is_walk(turned) or turned == :subject
  }
}

// Moves the camera to this distance from Mabel. The focus stays on the same spot in the garden, as
// long as the lens can focus that close.
fn Bench.walked(self, distance: Distance) -> Bench? {
  Viewpoint { flower, subject, tree } = @shot.viewpoint
  stride = distance - subject
  var shot = copy @shot
  shot.viewpoint = try viewpoint(flower + stride, distance, tree + stride)
  shot.lens.focus = try Distance.of(max(closest, shot.lens.focus + stride))
  Bench { shot, camera_place: try Distance.of(@camera_place + stride), scaling: @scaling }
}

fn Bench.reframed(self, kept: Framing, wanted: Int) -> Bench? {
  focal_length = try FocalLength.of(wanted)
  moved = try @walked(try Distance.of(kept.distance_for(focal_length)))
  var shot = copy moved.shot
  shot.lens.focal_length = focal_length
  shot.lens.focus = shot.viewpoint.subject
  Bench { shot, camera_place: moved.camera_place, framing: kept, scaling: @scaling }
}

fn viewpoint(flower: Int, subject: Int, tree: Int) -> Viewpoint? {
  if not (closest <= flower < subject < tree <= farthest) { return none }
  Viewpoint { flower, subject, tree }
}
