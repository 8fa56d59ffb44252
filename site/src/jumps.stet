// Takes the reader from one part of the page to another.
import browser
import widgets/toasts
import ./camera
import ./kept
import ./shot { Shot }

pub fn go_to(id: Str) {
  Window.focus(id)
  Window.scroll_to(id)
}

// Moves the focus, and keeps the page scrolled as it is, whatever is drawn or removed meanwhile.
pub fn focus_in_place(id: Str) {
  top = window.scroll_y.round().to_int_clamped()
  Window.focus(id)
  Window.scroll("html", 0, top)
}

// Sets the camera for a picture, and offers a way back to the element that has the id `home`.
pub action borrow(shot: Shot, home: Text, way_back: Text) {
  restart if running

  camera.load(shot)
  Window.focus("picture")
  Window.scroll_to("top")
  if await toasts.show_with_button(
    "Your camera is set for that picture.",
    way_back,
    duration: 30s,
  ) {
    go_to(home)
  }
}

// Replaces the reader's pair, and offers a jump to it.
pub action adopt(a: Shot, b: Shot) {
  restart if running

  kept.replace_with(a, b)
  if await toasts.show_with_button("That's your pair now.", "Go to your pair") { go_to("own-pair") }
}
