// Decides whether a touch on a slider or a handle drags it, taps it or scrolls the page.
import browser
import ./point { Point }

// Chromium starts to scroll by the time a finger has gone this many pixels, if it has gone farther
// up or down than sideways. A drag that began any sooner could still turn into a scroll.
const slack = 15.0

type Intent = undecided | drag | scroll

// A pointer that's down on a control.
pub type Swipe { pointer: Int, start: Point, intent: Intent }

// Whether the page is still moving from a swipe that has ended.
var is_gliding = false

// Call this when the browser takes a finger over to scroll.
pub action watch_for_glide() {
  restart if running

  @is_gliding = false
  await Window.wait_for(["touchend", "touchcancel"])
  loop {
    before = window.scroll_y
    await sleep(50ms)
    @is_gliding = window.scroll_y != before
    if not @is_gliding { break }
  }
}

// A mouse can't scroll by dragging, and a finger on a gliding page is only there to scroll it or
// stop it. A control that goes up and down has to be dragged whichever way the finger goes.
table first_intent(is_finger: Bool, is_page_gliding: Bool, is_upright: Bool) -> Intent {
  false | _     | _     => :drag
  true  | true  | _     => :scroll
  true  | false | true  => :drag
  true  | false | false => :undecided
}

pub fn Swipe.new(event: PointerEvent, is_upright: Bool = false) -> Swipe {
  Swipe {
    pointer: event.id,
    start: Point { x: event.client_x, y: event.client_y },
    intent: first_intent(event.touch or event.pen, @is_gliding, is_upright),
  }
}

// Whether an event is from this swipe's pointer, and not from a second finger.
pub fn Swipe.owns(self, event: PointerEvent) -> Bool { event.id == @pointer }

// How far the pointer is to the right of where it started, and below it.
pub fn Swipe.travel(self, event: PointerEvent) -> Point {
  Point { x: event.client_x - @start.x, y: event.client_y - @start.y }
}

fn Swipe.is_sideways(self, event: PointerEvent) -> Bool {
  Point { x, y } = @travel(event)
  x != 0.0 and x.abs() >= y.abs()
}

// Once a swipe is a drag or a scroll, it stays one until the finger lifts.
pub fn Swipe.follow(edit self, event: PointerEvent) {
  if not @owns(event) or @intent != :undecided { return }
  Point { x, y } = @travel(event)
  if x * x + y * y > slack * slack {
    @intent = if @is_sideways(event) { :drag } else { :scroll }
  }
}

pub fn Swipe.is_drag(self) -> Bool { @intent == :drag }

// A finger that lifts before it's judged has tapped, which sets a slider.
fn Swipe.ends_as_tap(self) -> Bool { @intent == :undecided }

// A tap only moves a handle if it went a little sideways.
pub fn Swipe.ends_as_nudge(self, lift: PointerEvent) -> Bool {
  @ends_as_tap() and @is_sideways(lift)
}

// The browser moves a slider as soon as a finger lands on it. So what a finger asks for is held
// back, until it turns out to be dragging or tapping.
pub helper slider_touch() {
  var swipe: Swipe? = none
  var held_back: Int? = none

  // A finger that's part of a scroll has no pointer events, but can still move the slider.
  var is_touched = false

  pub fn set_touched(is_down: Bool) { @is_touched = is_down }

  pub fn land(event: PointerEvent) {
    @swipe = Swipe(event)
    @held_back = none
  }

  pub fn follow(event: PointerEvent) {
    if edit @swipe is some(swipe) { swipe.follow(event) }
  }

  // Says whether the slider may go to this notch now. If not, the notch is held back.
  pub fn ask_for(notch: Int) -> Bool {
    is_allowed = if @swipe is some(swipe) { swipe.is_drag() } else { not @is_touched }
    if not is_allowed { @held_back = notch }
    is_allowed
  }

  // Gives the notch that was tapped, if any.
  pub fn lift(event: PointerEvent) -> Int? {
    if @swipe?.owns(event) != true { return none }
    if (try @swipe.take()).ends_as_tap() { @held_back } else { none }
  }

  pub fn cancel() { @swipe = none }
}
