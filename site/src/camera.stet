// The state of the reader's camera. Every slider, handle and button changes it through this file.
import ./bench { Bench, Control, PortraitLens, first_shot }
import ./notches
import ./shot { Sensor, Shot }
import ./words

pub var setup = Bench(first_shot)
pub live current = @setup.shot

// Turns a control to the notch that's nearest to `wanted`.
pub fn turn(control: Control, wanted: Int) {
  glide.stop()
  notch =
    notches.nearest(notches.all(@setup, control), wanted) else panic("a control has no notches")
  set(control, notch)
}

// A notch is always allowed, and so is each value on a glide's way to an allowed one.
fn set(control: Control, value: Int) {
  @setup = @setup.adjusted(control, value) else panic("{control.name} refused {value}")
}

pub fn keep_framing(is_kept: Bool) {
  glide.stop()
  @setup.keep_framing(is_kept)
}

pub fn load(shot: Shot) {
  glide.stop()
  @setup = Bench(shot)
}

// Turns a control smoothly. Any other change stops it, so it never fights the reader's hand.
pub action glide(control: Control, target: Int, time: Duration = 900ms) {
  restart if running

  if not Window.matches_media("(prefers-reduced-motion: reduce)") {
    from = F64(@setup.value(control))
    started = await Window.next_frame()
    loop {
      progress = (await Window.next_frame() - started) / F64(time.ms())
      if progress >= 1.0 { break }
      eased = progress * progress * (3.0 - 2.0 * progress)
      set(control, (from * (F64(target) / from).pow(eased)).round().to_int_clamped())
    }
  }

  set(control, target)
}

pub fn zoom_in_place(focal_length: Int) {
  keep_framing(false)
  glide(:focal_length, focal_length, time: 1500ms)
}

// Walks until this lens frames Mabel as the first portrait does.
pub fn walk_for_lens(focal_length: PortraitLens) {
  @setup = @setup.ready_to_walk(focal_length)
  glide(:focal_length, focal_length, time: 2s)
}

// A control's value, in words.
pub fn reading(control: Control) -> Text {
  value = @setup.value(control)
  match control {
    :focus | :walk | :flower | :subject | :tree => words.meters(value)
    :opening => words.f_stop(value)
    :focal_length => "{value} mm"
    :limit => words.microns(value)
    :sensor => Sensor.all[value].label
  }
}
