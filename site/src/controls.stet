// The sliders, switches and buttons under the drawings.
import icons { Icon }
import ./bench { Control }
import ./camera
import ./keep_buttons { KeepButtons }
import ./slider { Slider }

const sliders: List<Control> = [:focus, :opening, :limit, :walk, :focal_length, :sensor]

pub view Controls() {
  <div class="controls">
    for control in sliders { <Slider control={control}/> }
    <div class="switches">
      <Switch is_on={camera.setup.framing is not none} on.flip={camera.keep_framing(value)}>
        "Keep Mabel the same size as I walk"
      </Switch>
      <Switch is_on={camera.setup.scaling is not none} on.flip={camera.scale_limit(value)}>
        "Scale the limit with the sensor"
      </Switch>
      <button class="ghost small" on.click={camera.reset()}>
        <Icon name={icons.rotate_ccw}/>"Reset the camera"
      </button>
    </div>
    <KeepButtons/>
  </div>
}

view Switch(is_on: Bool, children: view(), on.flip: Bool) {
  <label>
    <input type="checkbox" role="switch" checked={is_on} on.change={on.flip(checked)}/>
    children()
  </label>
}
