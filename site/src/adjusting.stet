// What each slider and handle does to the bench.
part of bench

// The bench once a control has this value, or none if the lens or the garden doesn't allow it.
pub fn Bench.adjusted(self, control: Control, value: Int) -> Bench? {
  claim never panics
  claim terminates

  // These are spelled out in bench_rules.stet.
  claim (result is not none) == @allows(control, value)
  claim if result is some(after) { after.has_reached(control, value) }
  claim if result is some(after) { @keeps_untied_controls(control, after) }
  claim if result is some(after) { @keeps_her_choices(control, after) }
  claim if result is some(after) { @keeps_things_on_their_spots(control, after) }
  claim if result is some(after) { @moves_only_in_a_walk(control, after) }
  claim if result is some(after) { @keeps_framing_unless_spoiled(control, value, after) }
  claim if result is some(after) { @keeps_scaling(control, value, after) }
  claim if control == :focal_length and @framing is none {
    (result is none) == (FocalLength.of(value) is none)
  }

  claim if result is some(after) { @stands_still_in_a_zoom(control, value, after) }
  claim if result is some(after) { @keeps_overlaps_in_a_zoom(control, after) }

  match (control, @framing) {
    (:focal_length, some(kept)) => @reframed(kept, value)
    (:walk, some(kept)) => {
      distance = try Distance.of(value)
      @reframed(kept, (distance * kept.focal_length).ceil_div(kept.distance))
    }
    (:walk, none) => @walked(value, @shot.lens.focal_length)
    else => @adjusted_in_place(control, value)
  }
}

// Zooms to this focal length, and walks as far as keeps the framing.
fn Bench.reframed(self, kept: Framing, wanted: Int) -> Bench? {
  proved require @framing == kept

  focal_length = try FocalLength.of(wanted)
  @walked(kept.distance_for(focal_length), focal_length)
}

// Moves the camera to this distance from Mabel. The focus stays on the same spot in the garden, as
// long as the lens can focus that close.
fn Bench.walked(self, wanted: Int, focal_length: FocalLength) -> Bench? {
  proved require if @framing is some(kept) { wanted == kept.distance_for(focal_length) }

  Viewpoint { flower, subject, tree } = @shot.viewpoint
  stride = (try Distance.of(wanted)) - subject
  var shot = copy @shot
  shot.viewpoint = try viewpoint(flower + stride, subject + stride, tree + stride)
  shot.lens.focus = try Distance.of(max(closest, shot.lens.focus + stride))
  shot.lens.focal_length = focal_length
  Bench { ..self, shot, camera_place: try Distance.of(@camera_place + stride) }
}

// Makes a change that leaves the camera where it stands.
fn Bench.adjusted_in_place(self, control: Control, value: Int) -> Bench? {
  proved require not @is_walk(control)

  Viewpoint { flower, subject, tree } = @shot.viewpoint
  var shot = copy @shot
  match control {
    :focus => shot.lens.focus = try Distance.of(value)
    :opening => shot.lens.f_number = try FNumber.of(value)
    :focal_length => shot.lens.focal_length = try FocalLength.of(value)
    :limit => shot.limit = try BlurLimit.of(value)
    :sensor => {
      shot.sensor = try Sensor.all.get(value)
      shot.limit = @limit_on(shot.sensor)
    }
    :flower => shot.viewpoint = try viewpoint(value, subject, tree)
    :subject => shot.viewpoint = try viewpoint(flower, value, tree)
    :tree => shot.viewpoint = try viewpoint(flower, subject, value)
    :walk => panic("a walk moves the camera")
  }

  if max(shot.viewpoint.tree, shot.lens.focus) > @camera_place { return none }
  match control {
    // These change Mabel's size or blur her, so they let go of the framing.
    :focus | :sensor | :subject if shot != @shot => Bench { ..self, shot, framing: none }
    :limit if @scaling is not none and shot != @shot => Bench {
      ..self,
      shot,
      scaling: Scaling.of(shot),
    }
    else => Bench { ..self, shot }
  }
}

fn viewpoint(flower: Int, subject: Int, tree: Int) -> Viewpoint? {
  if not (closest <= flower < subject < tree <= farthest) { return none }
  Viewpoint { flower, subject, tree }
}
