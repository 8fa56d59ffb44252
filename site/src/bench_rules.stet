// What the sliders and handles are proved to do. Nothing here is run, and it's kept apart from the
// code in adjusting.stet that it checks. `after` is the bench once `control` has been turned.
part of bench

// The others keep their values, unless they're tied to the one that's turned.
spec fn Bench.keeps_untied_controls(self, control: Control, after: Bench) -> Bool {
  every other: Control {
    @may_change(control, other) or after.value(other) == @value(other)
  }
}

// Whatever is tied to what, the reader never loses the limit, f-number or sensor that she chose.
// The limit only differs on another sensor, and only if she has asked for that.
spec fn Bench.keeps_her_choices(self, control: Control, after: Bench) -> Bool {
  (control == :limit or after.shot.limit == @limit_on(after.shot.sensor))
    and (control == :opening or after.shot.lens.f_number == @shot.lens.f_number)
    and (control == :sensor or after.shot.sensor == @shot.sensor)
}

// A thing stays on its spot in the garden, unless it's the one that is being moved.
spec fn Bench.keeps_things_on_their_spots(self, control: Control, after: Bench) -> Bool {
  every thing: Thing {
    control == mover(thing) or after.place(thing) == @place(thing)
  }
}

// Only a walk moves the camera, and the focus then stays on its spot if the lens can reach it.
spec fn Bench.moves_only_in_a_walk(self, control: Control, after: Bench) -> Bool {
  stride = after.camera_place - @camera_place
  if @is_walk(control) {
    after.shot.lens.focus == max(closest, @shot.lens.focus + stride)
  } else {
    stride == 0
  }
}

// The framing is let go just when the focus, the sensor or Mabel has really changed.
spec fn Bench.keeps_framing_unless_spoiled(
  self,
  control: Control,
  value: Int,
  after: Bench,
) -> Bool {
  is_spoiled = control is :focus | :sensor | :subject and value != @value(control)
  if is_spoiled { after.framing is none } else { after.framing == @framing }
}

// No control starts or stops the scaling. It goes on from a new limit just when she has moved it.
spec fn Bench.keeps_scaling(self, control: Control, value: Int, after: Bench) -> Bool {
  if @scaling is not none and control == :limit and value != @shot.limit {
    after.scaling == Scaling { limit: after.shot.limit, sensor: @shot.sensor }
  } else {
    after.scaling == @scaling
  }
}

// A zoom moves neither the camera nor anything else, unless the reader asked to keep her framing.
spec fn Bench.stands_still_in_a_zoom(self, control: Control, value: Int, after: Bench) -> Bool {
  if control != :focal_length or @framing is not none { return true }
  after.shot.lens.focal_length == value
    and after.shot.viewpoint == @shot.viewpoint
    and after.camera_place == @camera_place
}

// If a zoom leaves the camera where it was, the page names the same overlaps as before.
spec fn Bench.keeps_overlaps_in_a_zoom(self, control: Control, after: Bench) -> Bool {
  if control != :focal_length or after.camera_place != @camera_place { return true }
  words.overlaps(after.shot) == words.overlaps(@shot)
}

spec fn Bench.allows(self, control: Control, value: Int) -> Bool {
  Viewpoint { flower, subject, tree } = @shot.viewpoint
  match control {
    :focus => closest <= value <= @camera_place
    :opening => 14 <= value <= 220
    :focal_length => @allows_lens(value)
    :walk => {
      kept = @framing else return @has_room_at(value)
      closest <= value <= farthest
        and @allows_lens((value * kept.focal_length).ceil_div(kept.distance))
    }
    :limit => 5 <= value <= 100
    :sensor => 0 <= value < Sensor.all.size
    :flower => closest <= value < subject
    :subject => flower < value < tree
    :tree => subject < value <= @camera_place
  }
}

spec fn Bench.allows_lens(self, focal_length: Int) -> Bool {
  if not (24 <= focal_length <= 200) { return false }
  kept = @framing else return true
  @has_room_at(focal_length * kept.distance / kept.focal_length)
}

// Whether the camera can stand this far from Mabel: clear of the hollyhock, and in the garden.
pub spec fn Bench.has_room_at(self, distance: Int) -> Bool {
  @place(:flower) + closest <= @place(:subject) + distance <= farthest
}

// How far a thing is from the far end of the garden.
spec fn Bench.place(self, thing: Thing) -> Int { @camera_place - @shot.distance(thing) }

// A walk that keeps a framing stops at the first whole focal length that takes it far enough.
spec fn Bench.has_reached(self, control: Control, value: Int) -> Bool {
  if control == :walk and @framing is some(kept) {
    (@shot.lens.focal_length - 1) * kept.distance / kept.focal_length < value <= @value(:walk)
  } else {
    @value(control) == value
  }
}

spec fn Bench.is_walk(self, control: Control) -> Bool {
  control == :walk or (control == :focal_length and @framing is not none)
}

// Whether turning one control may change what another reads. Distances are read from the camera,
// so a walk changes them all.
spec fn Bench.may_change(self, turned: Control, other: Control) -> Bool {
  turned == other or match other {
    :opening | :sensor => false
    :limit => turned == :sensor and @scaling is not none
    :focal_length => turned == :walk and @framing is not none
    :focus | :flower | :tree => @is_walk(turned)
    :walk | :subject => @is_walk(turned) or turned == :subject
  }
}

pub proof fn a_control_takes_the_value_that_it_has(bench: Bench, control: Control) {
  claim bench.adjusted(control, bench.value(control)) is not none

  // With a framing kept, the distance that it's at leads back to the focal length that it has.
  if bench.framing is some(kept) {
    prove (bench.shot.viewpoint.subject * kept.focal_length).ceil_div(kept.distance)
      == bench.shot.lens.focal_length
  }
}

// She may turn anything but the limit, to any values and as often as she likes. Whenever she's back
// on her own sensor, she has the limit that she had.
pub proof fn coming_back_to_a_sensor_gives_its_limit_back(bench: Bench, turns: [(Control, Int)]) {
  require every turn in turns { turn.0 != :limit }

  spec end = bench.after_turns(turns)
  claim end.limit_on(bench.shot.sensor) == bench.shot.limit
  claim if end.shot.sensor == bench.shot.sensor { end.shot.limit == bench.shot.limit }

  if turns.size > 0 {
    coming_back_to_a_sensor_gives_its_limit_back(bench, turns[..turns.size - 1])
  }
}

// A turn that's refused changes nothing.
spec fn Bench.after_turns(self, turns: [(Control, Int)]) -> Bench {
  (control, value) = turns.last() else return self
  before = @after_turns(turns[..turns.size - 1])
  before.adjusted(control, value) else before
}
