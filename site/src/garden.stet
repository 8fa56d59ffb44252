// Draws the garden from the side and to scale, with the photographer, her view and the sharp zone.
import ./bench { Control }
import ./camera
import ./handles { DragArea, Drawing, Handle, Knob }
import ./lights
import ./outline { eye_level }
import ./point { Point }
import ./scene { Thing }
import ./words

const width = 900.0
const height = 222.0
const ground = 196.0
const far_end_x = 72.0
const scale = 0.056
const eye_y = ground - scale * F64(eye_level)

live camera_x = far_end_x + scale * F64(camera.setup.camera_place)

fn x_of(distance: Int) -> F64 { @camera_x - scale * F64(distance) }

fn drag(control: Control, point: Point) {
  span = if control == :walk {
    point.x - x_of(camera.current.distance(:subject))
  } else {
    @camera_x - point.x
  }

  camera.turn(control, (span / scale).round().to_int_clamped())
}

pub view Garden() {
  live zone = camera.current.sharp_zone()

  <figure>
    <Drawing
      class="drawing"
      id="garden"
      width={width}
      height={height}
      aria-label="The garden from the side"
      on.pull={drag(value.0, value.1)}
    >
      <FieldOfView/>
      far_x = max(0.0, @zone.far.map(far => x_of(far)) else 0.0)
      <rect class="zone" x={far_x} width={x_of(@zone.near) - far_x} height={ground}/>
      <Ruler/>
      focus_x = x_of(camera.current.lens.focus)
      <path class="focus-line" d="M{focus_x} 20V{ground}"/>
      for thing in Thing.all.reversed() { <Margin thing={thing}/> }
      for thing in Thing.all.reversed() { <Cutout thing={thing}/> }
      <Photographer/>
      <Handle control={:focus} label="The plane of focus" x={focus_x} y={0.0}>
        <Knob y={16.0} text="focus" half_width={34.0}/>
      </Handle>
    </Drawing>
    <figcaption id="zone">
      <b>"Sharp from {words.extent(@zone)}"</b>
      ", so the depth of field is {words.depth(@zone)}. Drag anything here."
    </figcaption>
  </figure>
}

view FieldOfView() {
  // A sensor is two thirds as high as it's wide, so half of its height is a third of its width.
  live slope = F64(camera.current.sensor.width) / 3.0 / camera.current.lens.sensor_distance()
  live rise = @slope * @camera_x

  <polygon class="view" points="{@camera_x},{eye_y} 0,{eye_y - @rise} 0,{eye_y + @rise}"/>
}

view Ruler() {
  <rect class="ground" y={ground} width={width} height={height - ground}/>
  for meter in 1..=camera.setup.camera_place / 1000 {
    <path class="tick" d="M{x_of(1000 * meter)} {ground}v5"/>
    <text x={x_of(1000 * meter)} y={height - 7.0}>"{meter} m"</text>
  }
}

// The middle of each painting, and half of the width that it can be grabbed by, in millimeters.
table footprint(thing: Thing) -> (Int, Int) {
  :flower  => (-250, 350)
  :subject => (0, 350)
  :tree    => (910, 1200)
}

// The empty space that a thing can also be dragged by. It has to lie behind all the paintings, or
// it would take a drag that's meant for a neighbor.
view Margin(thing: Thing) {
  <DragArea control={bench.mover(thing)} x={x_of(camera.current.distance(thing))} y={ground}>
    (_, reach) = footprint(thing)
    <rect
      transform="scale({scale} {-scale})"
      x={-reach}
      width={2 * reach}
      height="1800"
      fill="transparent"
    />
  </DragArea>
}

view Cutout(thing: Thing) {
  <Handle
    control={bench.mover(thing)}
    label="Move {thing.phrase}"
    x={x_of(camera.current.distance(thing))}
    y={ground}
  >
    (middle, _) = footprint(thing)
    <g transform="scale({scale} {-scale}) translate({-middle} 0)">
      <use href="#art-{thing.name}"/>
      for i, light in lights.on_thing(thing) key i {
        <circle cx={light.x} cy={light.y} r={light.width} fill={light.glow.color}/>
      }
    </g>
  </Handle>
}

view Photographer() {
  <Handle control={:walk} label="The photographer" x={@camera_x} y={eye_y}>
    <rect x="-16" y="-20" width="56" height="103" fill="transparent"/>
    <g class="photographer">
      <path d="M21 44L14 80h-4M25 44L31 80h-3" stroke="#6d73a3" stroke-width="6"/>
      <path d="M23 17V42" stroke="#c9cdea" stroke-width="15"/>
      <circle cx="30" cy="-5" r="4" fill="#5b3a34"/>
      <circle cx="23" cy="-1" r="7.5" fill="#5b3a34"/>
      <circle cx="21" cy="1" r="6" fill="#c98d68"/>
      <path d="M22 16L9 22L8 7" stroke="#a9aed6" stroke-width="5"/>
      <path d="M0 -3.5h7v-2.5h8v12h-8v-2.5h-7z" fill="#f0d9a8"/>
    </g>
    <g transform="translate(14 0)"><Knob y={-28.0} text="you" half_width={27.0}/></g>
  </Handle>
}
