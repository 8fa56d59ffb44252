// Tells a finger that's dragging a control from one that's scrolling the page.
import ./rays { Point }

// Chromium starts to scroll by the time a finger has gone this many pixels, if it has gone farther
// up or down than sideways. A drag that began any sooner could still turn into a scroll.
const slack = 15.0

pub type Intent = undecided | drag | scroll

// A pointer that's down on a control.
pub data Swipe { pointer: Int, start: Point, intent: Intent }

// A mouse can't scroll by dragging, so there's nothing to wait for.
pub fn Swipe.new(event: PointerEvent) -> Swipe {
  Swipe {
    pointer: event.id,
    start: Point { x: event.client_x, y: event.client_y },
    intent: if event.touch or event.pen { :undecided } else { :drag },
  }
}

// How far the pointer is to the right of where it started, and below it.
pub fn Swipe.travel(self, event: PointerEvent) -> Point {
  Point { x: event.client_x - @start.x, y: event.client_y - @start.y }
}

pub fn Swipe.is_sideways(self, event: PointerEvent) -> Bool {
  Point { x, y } = @travel(event)
  x != 0.0 and x.abs() >= y.abs()
}

// Once a swipe is a drag or a scroll, it stays one until the finger lifts.
pub fn Swipe.follow(edit self, event: PointerEvent) {
  if event.id != @pointer or @intent != :undecided { return }
  Point { x, y } = @travel(event)
  if x * x + y * y > slack * slack {
    @intent = if @is_sideways(event) { :drag } else { :scroll }
  }
}
