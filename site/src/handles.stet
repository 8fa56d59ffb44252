// The parts of a drawing that can be dragged, or moved with the arrow keys.
import ./bench { Control }
import ./camera
import ./notches
import ./point { Point }
import ./swipe { Swipe }

// A drag that's under way. It's measured from its start, so a handle doesn't jump when it's taken
// by its edge, or drift after it has been pushed against a limit.
data Grip { control: Control, handle_start: Point, swipe: Swipe }

var grip: Grip? = none

fn take_hold(event: PointerEvent, control: Control, handle_start: Point) {
  if event.button != 0 { return }
  @grip = Grip { control, handle_start, swipe: Swipe(event, is_upright: control == :opening) }
}

// Lets go of the handle that this pointer is holding, if any, and gives its grip.
fn let_go(event: PointerEvent) -> Grip? {
  if @grip?.swipe.owns(event) == true { @grip.take() } else { none }
}

// A drawing that has handles in it. `on.pull` is told which control is being dragged, and where its
// handle has got to, in the drawing's units.
pub view Drawing(width: F64, height: F64, children: view(), on.pull: (Control, Point), ...svg) {
  fn pull(held: Grip, event: PointerEvent) {
    scale = width / event.width
    Point { x, y } = held.swipe.travel(event)
    point = Point { x: held.handle_start.x + x * scale, y: held.handle_start.y + y * scale }
    on.pull((held.control, point))
  }

  fn follow(event: PointerEvent) {
    if edit @grip is some(held) { held.swipe.follow(event) }
    if @grip is some(held) and held.swipe.owns(event) and held.swipe.is_drag() { pull(held, event) }
  }

  fn drop(event: PointerEvent) {
    if let_go(event) is some(held) and held.swipe.ends_as_nudge(event) { pull(held, event) }
  }

  <svg
    viewBox="0 0 {width} {height}"
    role="group"
    on.pointermove={follow(event)}
    on.pointerup={drop(event)}
    ...
  >
    children()
  </svg>
}

// Left and Right move a handle that way on the screen, where most values grow toward the left.
fn press(event: KeyEvent, control: Control) {
  if event.alt or event.ctrl or event.meta { return }
  grows_rightward = control is :walk | :opening
  is_upward = match event.key {
    "ArrowUp" => true
    "ArrowDown" => false
    "ArrowRight" => grows_rightward
    "ArrowLeft" => not grows_rightward
    else => return
  }

  event.prevent_default()
  camera.turn(control, notches.next(camera.setup, control, is_upward) else return)
}

// Something that a pointer can drag a control by. Its children have their origin at `x` and `y`.
// It holds the page still during a drag, which `touch-action` can't do for a part of an SVG.
pub view DragArea(control: Control, x: F64, y: F64, children: view(), ...g) {
  // The empty `on.pointermove` has Stet capture the pointer, so that a drag goes on outside the
  // drawing. The moves themselves bubble up to the Drawing.
  <g
    class="handle handle-{control.name}"
    transform="translate({x} {y})"
    on.pointerdown={take_hold(event, control, Point { x, y })}
    on.pointermove={}
    on.pointercancel={_ = let_go(event)}
    on.touchmove={if @grip?.swipe.is_drag() == true { event.prevent_default() }}
    ...
  >
    children()
  </g>
}

// A DragArea that is also a slider, for the keyboard and for screen readers.
pub view Handle(control: Control, label: Str, x: F64, y: F64, children: view()) {
  live values = notches.all(camera.setup, control)

  <DragArea
    control={control}
    x={x}
    y={y}
    role="slider"
    tabindex="0"
    aria-label={label}
    aria-valuemin={@values.first()}
    aria-valuemax={@values.last()}
    aria-valuenow={camera.setup.value(control)}
    aria-valuetext={camera.reading(control)}
    on.keydown={press(event, control)}
  >
    children()
  </DragArea>
}

// A tab with an arrow at each end, which shows that something can be dragged.
pub view Knob(y: F64, text: Str = "", half_width: F64 = 14.0, is_upright: Bool = false) {
  <g class="knob" transform="translate(0 {y}) rotate({if is_upright { 90 } else { 0 }})">
    <rect class="reach" x={-half_width - 8.0} y="-18" width={2.0 * half_width + 16.0} height="36"/>
    <rect x={-half_width} y="-9" width={2.0 * half_width} height="18" rx="9"/>
    <path d="M{9.0 - half_width} -3.5l-3.5 3.5l3.5 3.5M{half_width - 9.0} -3.5l3.5 3.5l-3.5 3.5"/>
    <text y="4">{text}</text>
  </g>
}
