// The sliders under the drawings.
import icons { Icon }
import ./bench { Control }
import ./camera
import ./notches
import ./own_pair { KeepButtons }
import ./swipe { Swipe }

const sliders: List<Control> = [:focus, :opening, :limit, :walk, :focal_length, :sensor]

pub view Controls() {
  <div class="controls">
    for control in sliders { <Slider control={control}/> }
    <div class="switches">
      <Switch is_on={camera.setup.framing is not none} on.flip={camera.keep_framing(value)}>
        "Keep Mabel the same size as I walk"
      </Switch>
      <Switch is_on={camera.setup.scaling is not none} on.flip={camera.scale_limit(value)}>
        "Scale the limit with the sensor"
      </Switch>
      <button class="ghost small" on.click={camera.reset()}>
        <Icon name={icons.rotate_ccw}/>"Reset the camera"
      </button>
    </div>
    <KeepButtons/>
  </div>
}

view Switch(is_on: Bool, children: view(), on.flip: Bool) {
  <label>
    <input type="checkbox" role="switch" checked={is_on} on.change={on.flip(checked)}/>
    children()
  </label>
}

view Slider(control: Control) {
  live values = notches.all(camera.setup, control)
  live position = @values.count(notch => notch < camera.setup.value(control))

  // The browser moves a slider as soon as a finger lands on it. So what a finger asks for is held
  // back, until it turns out to be dragging or tapping.
  var swipe: Swipe? = none
  var held_back: Int? = none

  // A finger that's part of a scroll has no pointer events, but can still move the slider.
  var is_touched = false

  fn ask_for(notch: Int) {
    may_turn = if @swipe is some(swipe) { swipe.intent == :drag } else { not @is_touched }
    if may_turn { camera.turn(control, notch) } else { @held_back = notch }
  }

  fn lift(event: PointerEvent) {
    if @swipe?.pointer != event.id { return }
    is_tap = @swipe.take()?.intent == :undecided
    if is_tap and @held_back is some(notch) { camera.turn(control, notch) }
  }

  <div class="slider" on.pointermove={if edit @swipe is some(swipe) { swipe.follow(event) }}>
    <label for="slider-{control.name}">{control.label}</label>
    <b aria-hidden="true">{camera.reading(control)}</b>
    <input
      type="range"
      id="slider-{control.name}"
      min="0"
      max={@values.size - 1}
      value={@position}
      aria-valuetext={camera.reading(control)}
      on.input={if @values.get(value) is some(notch) { ask_for(notch) }}
      on.pointerdown={
        @swipe = Swipe(event)
        @held_back = none
      }
      on.pointerup={lift(event)}
      on.pointercancel={@swipe = none}
      on.touchstart={@is_touched = true}
      on.touchend={@is_touched = false}
      on.touchcancel={@is_touched = false}
    />
  </div>
}
