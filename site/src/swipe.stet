// Tells a finger that's dragging a control from one that's scrolling the page.
import browser
import ./rays { Point }

// Chromium starts to scroll by the time a finger has gone this many pixels, if it has gone farther
// up or down than sideways. A drag that began any sooner could still turn into a scroll.
const slack = 15.0

pub type Intent = undecided | drag | scroll

// A pointer that's down on a control.
pub data Swipe { pointer: Int, start: Point, intent: Intent }

// Whether the page is still moving from a swipe that has ended.
var is_gliding = false

// Call this when the browser takes a finger over to scroll.
pub action watch_for_glide() {
  restart if running

  @is_gliding = false
  await Window.wait_for(["touchend", "touchcancel"])
  loop {
    before = window.scroll_y
    await sleep(50ms)
    @is_gliding = window.scroll_y != before
    if not @is_gliding { break }
  }
}

// A mouse can't scroll by dragging, and a finger on a gliding page is only there to scroll it or
// stop it.
table first_intent(is_finger: Bool, is_page_gliding: Bool) -> Intent {
  false | _     => :drag
  true  | true  => :scroll
  true  | false => :undecided
}

pub fn Swipe.new(event: PointerEvent) -> Swipe {
  Swipe {
    pointer: event.id,
    start: Point { x: event.client_x, y: event.client_y },
    intent: first_intent(event.touch or event.pen, @is_gliding),
  }
}

// How far the pointer is to the right of where it started, and below it.
pub fn Swipe.travel(self, event: PointerEvent) -> Point {
  Point { x: event.client_x - @start.x, y: event.client_y - @start.y }
}

pub fn Swipe.is_sideways(self, event: PointerEvent) -> Bool {
  Point { x, y } = @travel(event)
  x != 0.0 and x.abs() >= y.abs()
}

// Once a swipe is a drag or a scroll, it stays one until the finger lifts.
pub fn Swipe.follow(edit self, event: PointerEvent) {
  if event.id != @pointer or @intent != :undecided { return }
  Point { x, y } = @travel(event)
  if x * x + y * y > slack * slack {
    @intent = if @is_sideways(event) { :drag } else { :scroll }
  }
}
