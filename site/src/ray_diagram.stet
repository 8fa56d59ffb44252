// Draws the light from the three things, through the lens and onto the sensor.
import ./bench { Control }
import ./camera
import ./handles { Drawing, Handle, Knob }
import ./point { Point }
import ./rays { axis, sensor_x }
import ./scene { Thing }

live lens = camera.current.lens
live lens_x = rays.lens_x(@lens)
live opening = rays.opening_radius(@lens)

const glass_radius = 100.0

fn drag(control: Control, point: Point) {
  camera.turn(control, rays.value_at(@lens, control, point))
}

pub view RayDiagram() {
  <Drawing
    class="drawing"
    id="rays"
    width={rays.width}
    height={rays.height}
    aria-label="Rays through the lens"
    on.pull={drag(value.0, value.1)}
  >
    <clipPath id="medallion"><circle r="18"/></clipPath>
    focus_x = rays.distance_x(@lens.focus)
    <path class="focus-line" d="M{focus_x} 18V274"/>
    <text x={focus_x} y="290">"focus"</text>
    <path class="sensor" d="M{sensor_x} 18V274"/>
    for thing in Thing.all { <Cone thing={thing}/> }

    // A huge patch of light runs off the end of the sensor, and has to pass behind its name.
    <g class="sensor-name" transform="translate({sensor_x} 290)">
      <rect x="-25" y="-13" width="50" height="18" rx="9"/>
      <text>"sensor"</text>
    </g>
    <Glass/>
    <Iris/>
    for thing in Thing.all.reversed() { <Source thing={thing}/> }
    for thing in Thing.all.reversed() { <Tag thing={thing}/> }
  </Drawing>
}

view Cone(thing: Thing) {
  live beam = rays.beam(camera.current, thing)

  <g class="cone thing-{thing.name}">
    (source, crossing) = (@beam.source, @beam.crossing)
    (top, bottom) = (axis - @opening, axis + @opening)

    // Rays that have crossed land on the other side of the patch.
    spread = if crossing.x < sensor_x { @beam.patch_radius } else { -@beam.patch_radius }
    (top_lands, bottom_lands) = (@beam.landing_y + spread, @beam.landing_y - spread)
    <polygon points="{source.x},{source.y} {@lens_x},{top} {sensor_x},{top_lands} {sensor_x},{bottom_lands} {@lens_x},{bottom}"/>
    <line class="middle" x1={source.x} y1={source.y} x2={sensor_x} y2={@beam.landing_y}/>
    if crossing.x > sensor_x {
      <polyline points="{sensor_x},{top_lands} {crossing.x},{crossing.y} {sensor_x},{bottom_lands}"/>
    }
    <line class="patch" x1={sensor_x} y1={top_lands} x2={sensor_x} y2={bottom_lands}/>
    <circle class="crossing" cx={crossing.x} cy={crossing.y} r="2.2"/>
  </g>
}

view Glass() {
  // A shorter lens bends light more, so it's fatter.
  live bulge = 8.0 + 150.0 / F64(@lens.focal_length).sqrt()

  <Handle control={:focal_length} label="The lens" x={@lens_x} y={axis}>
    <path class="stem" d="M0 {-glass_radius}v-24"/>
    <path
      class="glass"
      d="M0 {-glass_radius}Q{@bulge} 0 0 {glass_radius}Q{-@bulge} 0 0 {-glass_radius}"
    />
    <Knob y={-glass_radius - 28.0} text="{@lens.focal_length} mm lens" half_width={52.0}/>
  </Handle>
}

view Iris() {
  live blade = glass_radius + 6.0 - @opening

  <Handle control={:opening} label="The opening's blades" x={@lens_x} y={axis + @opening}>
    <path class="blade" d="M0 0v{@blade}M0 {-2.0 * @opening}v{-@blade}"/>
    <Knob y={16.0} is_upright={true}/>
  </Handle>
  <text x={@lens_x} y="290">"{@lens.opening().to_fixed(0)} mm opening"</text>
}

// The part of each painting that its medallion shows: its middle, and how many millimeters across.
table detail(thing: Thing) -> (F64, F64, F64) {
  :flower  => (-205.0, 1335.0, 190.0)
  :subject => (-5.0, 1575.0, 380.0)
  :tree    => (920.0, 1850.0, 3100.0)
}

view Source(thing: Thing) {
  live point = rays.beam(camera.current, thing).source

  <Handle control={bench.mover(thing)} label="Light from {thing.phrase}" x={@point.x} y={@point.y}>
    (x, y, across) = detail(thing)
    <circle class="medallion thing-{thing.name}" r="19"/>
    <g clip-path="url(#medallion)" class.soft={not camera.current.is_sharp(thing)}>
      <use
        href="#art-{thing.name}"
        transform="scale({36.0 / across} {-36.0 / across}) translate({-x} {-y})"
      />
    </g>
  </Handle>
}

// Says whether a thing is sharp. The readouts tell a screen reader the same.
view Tag(thing: Thing) {
  live shot = camera.current
  live point = rays.beam(@shot, thing).source

  <g
    class="tag thing-{thing.name}"
    class.sharp={@shot.is_sharp(thing)}
    transform="translate({@point.x} {@point.y + 20.0})"
    aria-hidden="true"
  >
    <rect x="-25" y="-8" width="50" height="16" rx="8"/>
    <text y="4">{@shot.label(thing)}</text>
  </g>
}
