// The sliders under the drawings.
import icons { Icon }
import ./bench { Control, first_shot }
import ./camera
import ./notches
import ./own_pair { KeepButtons }

const sliders: List<Control> = [:focus, :opening, :limit, :walk, :focal_length, :sensor]

pub view Controls() {
  <div class="controls">
    for control in sliders { <Slider control={control}/> }
    <label class="framing">
      <input
        type="checkbox"
        role="switch"
        checked={camera.setup.framing is not none}
        on.change={camera.keep_framing(checked)}
      />
      "Keep Mabel the same size as I walk"
    </label>
    <button class="ghost small" on.click={camera.load(first_shot)}>
      <Icon name={icons.rotate_ccw}/>"Reset the camera"
    </button>
    <KeepButtons/>
  </div>
}

view Slider(control: Control) {
  live values = notches.all(camera.setup, control)
  live position = @values.count(notch => notch < camera.setup.value(control))

  <div class="slider">
    <label for="slider-{control.name}">{control.label}</label>
    <b aria-hidden="true">{camera.reading(control)}</b>
    <input
      type="range"
      id="slider-{control.name}"
      min="0"
      max={@values.size - 1}
      value={@position}
      aria-valuetext={camera.reading(control)}
      on.input={if @values.get(value) is some(notch) { camera.turn(control, notch) }}
    />
  </div>
}
