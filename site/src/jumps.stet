// Takes the reader from one part of the page to another.
import widgets/toasts
import ./camera
import ./shot { Shot }

pub fn go_to(id: Str) {
  Window.focus(id)
  Window.scroll_to(id)
}

// Sets the camera for a picture, and offers a way back to the element that has the id `home`.
pub action borrow(shot: Shot, home: Text, way_back: Text) {
  restart if running

  camera.load(shot)
  Window.focus("picture")
  Window.scroll_to("top")
  if await toasts.show_with_button(
    "Your camera is set for that picture.",
    way_back,
    duration: 30s,
  ) {
    go_to(home)
  }
}
