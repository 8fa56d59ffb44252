// The state of the reader's camera. Every slider, handle and button changes it through this file.
import ./bench { Bench, Control, first_shot }
import ./notches
import ./optics { FNumber, FocalLength }
import ./portrait_walk { PortraitLens }
import ./scene { Thing }
import ./shot { Sensor, Shot }
import ./words

pub var setup = Bench(first_shot)
pub live current = @setup.shot

// Where the move that's under way will end.
var destination: Bench? = none

// The picture that the camera will have once it has stopped moving.
pub live settled = (@destination else @setup).shot

// Turns a control to the notch that's nearest to `wanted`.
pub fn turn(control: Control, wanted: Int) {
  stop()
  notch =
    notches.nearest(notches.all(@setup, control), wanted) else panic("a control has no notches")
  @setup = turned(control, notch)
}

// A notch is always allowed, and so is each value on a move's way to an allowed one.
fn turned(control: Control, value: Int) -> Bench {
  @setup.adjusted(control, value) else panic("{control.name} refused {value}")
}

pub fn keep_framing(is_kept: Bool) {
  stop()
  @setup.keep_framing(is_kept)
}

// This changes nothing else, so a move goes on, and has to end with the switch as it's left here.
pub fn scale_limit(is_scaled: Bool) {
  @setup.scale_limit(is_scaled)
  if edit @destination is some(end) { end.scale_limit(is_scaled) }
}

pub fn load(shot: Shot) {
  stop()
  @setup = @setup.loaded(shot)
}

pub fn reset() {
  stop()
  @setup = Bench(first_shot)
}

// Leaves a move where it has got to, for good.
fn stop() {
  play.stop()
  @destination = none
}

// Puts the camera where the move that's under way would end.
fn finish() {
  if @destination is some(end) { @setup = end }
  @destination = none
}

// What the essay's buttons can show. A zoom stands still, and a walk goes on until its lens frames
// Mabel as the first portrait does.
pub type Move = focus(Thing) | opening(FNumber) | zoom(FocalLength) | walk(PortraitLens)

// Makes a move smoothly. Any other change to the picture stops it, so it never fights the reader's
// hand.
pub action play(move: Move) {
  restart if running

  // An unfinished move jumps to its end, so this one is worked out as if the reader had waited.
  finish()
  (control, target, time) = match move {
    :focus(thing) => (Control.focus, Int(@setup.shot.distance(thing)), 900ms)
    :opening(f_number) => (Control.opening, f_number, 900ms)
    :zoom(focal_length) => {
      @setup.keep_framing(false)
      (Control.focal_length, focal_length, 1500ms)
    }
    :walk(focal_length) => {
      @setup = portrait_walk.starting_point(@setup, focal_length)
      (Control.focal_length, focal_length, 2s)
    }
  }

  @destination = turned(control, target)
  if not Window.matches_media("(prefers-reduced-motion: reduce)") {
    from = F64(@setup.value(control))
    started = await Window.next_frame()
    loop {
      progress = (await Window.next_frame() - started) / F64(time.ms())
      if progress >= 1.0 { break }
      eased = progress * progress * (3.0 - 2.0 * progress)
      @setup = turned(control, (from * (F64(target) / from).pow(eased)).round().to_int_clamped())
    }
  }

  finish()
}

// A control's value, in words.
pub fn reading(control: Control) -> Text {
  value = @setup.value(control)
  match control {
    :focus | :walk | :flower | :subject | :tree => words.meters(value)
    :opening => words.f_stop(value)
    :focal_length => "{value} mm"
    :limit => words.microns(value)
    :sensor => Sensor.all[value].label
  }
}
