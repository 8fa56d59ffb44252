// The section that shows the pictures that she has kept, and copies a link to them.
import browser
import icons { Icon }
import ./jumps
import ./kept
import ./link
import ./pair { ReaderPair }
import ./pair_section { PairSection, TopRow }
import ./shot { Shot }

// What the latest press of "Copy link" made. `is_copied` is none until the browser has answered.
data Copying { a: Shot, b: Shot, address: Text, is_copied: Bool? = none }

var copying: Copying? = none

action copy_link(a: Shot, b: Shot) {
  restart if running

  page = window.location.href
  made = Copying { a, b, address: "{page.cut('#').0.cut('?').0}#{link.write(a, b)}" }
  @copying = made
  is_copied = await Clipboard.write(made.address)
  @copying = Copying { ..made, is_copied }
}

pub view OwnPair() {
  <PairSection id="own-pair" aria-labelledby="own-pair-title">
    (in_a, in_b) = (kept.picture(:a), kept.picture(:b))

    // Her buttons have to stay out of the top row. See `close` in shared_pair.stet.
    <TopRow title_id="own-pair-title" title="Your own pair"/>
    <div class="buttons">
      if in_a is some(a) and in_b is some(b) {
        <button class="primary" on.click={copy_link(a, b)}>
          <Icon name={icons.link}/>"Copy link"
        </button>
        <button on.click={kept.swap()}><Icon name={icons.arrow_left_right}/>"Swap A and B"</button>
      }
      if in_a is not none or in_b is not none {
        <button on.click={kept.clear()}><Icon name={icons.trash_2}/>"Clear my pair"</button>
      }
    </div>
    <Address/>
    match (in_a, in_b) {
      (some(a), some(b)) => <ReaderPair
        a={a}
        b={b}
        on.borrow={jumps.borrow(value, "own-pair", "Back to your pair")}
      />
      (some(_), none) => <Missing which="B is missing." buttons="“Keep as B”"/>
      (none, some(_)) => <Missing which="A is missing." buttons="“Keep as A”"/>
      (none, none) => <Missing which="A and B are missing." buttons="“Keep as A” or “Keep as B”"/>
    }
  </PairSection>
}

view Missing(which: Str, buttons: Str) {
  <p class="missing">
    <b>{which}</b>" Set the camera for a picture, and press {buttons}, under the sliders."
  </p>
}

view Address() {
  // A link to an earlier pair is never left showing.
  live is_current = kept.picture(:a) == @copying?.a and kept.picture(:b) == @copying?.b
  live shown = if @is_current { @copying } else { none }

  <div class="address" class.open={@shown is not none}>
    <p role="status">
      match @shown?.is_copied {
        some(true) => "Copied. This link holds both pictures:"
        some(false) => "This browser wouldn't copy the link, so copy it from here:"
        none => {}
      }
    </p>
    if @shown is some(made) {
      <textarea readonly rows="1" aria-label="Link to your pair" value={made.address}></textarea>
    }
  </div>
}
