// One of the camera's sliders.
import ./bench { Control }
import ./camera
import ./notches
import ./swipe { slider_touch }

pub view Slider(control: Control) {
  live values = notches.all(camera.setup, control)
  live position = @values.count(notch => notch < camera.setup.value(control))

  <Track
    id="slider-{control.name}"
    values={@values}
    position={@position}
    aria-valuetext={camera.reading(control)}
    on.choose={camera.turn(control, value)}
  >
    <label for="slider-{control.name}">{control.label}</label>
    <b aria-hidden="true">{camera.reading(control)}</b>
  </Track>
}

// A range input that a finger can scroll from, with its children above it.
view Track(values: [Int], position: Int, children: view(), on.choose: Int, ...input) {
  live touch = slider_touch()

  <div class="slider" on.pointermove={@touch.follow(event)}>
    children()
    <input
      type="range"
      min="0"
      max={values.size - 1}
      value={position}
      on.input={if values.get(value) is some(notch) and @touch.ask_for(notch) { on.choose(notch) }}
      on.pointerdown={@touch.land(event)}
      on.pointerup={if @touch.lift(event) is some(tapped) { on.choose(tapped) }}
      on.pointercancel={@touch.cancel()}
      on.touchstart={@touch.set_touched(true)}
      on.touchend={@touch.set_touched(false)}
      on.touchcancel={@touch.set_touched(false)}
      ...
    />
  </div>
}
