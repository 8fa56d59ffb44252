// The buttons that keep the camera's picture, the section that shows what's been kept, and the one
// that shows a pair from a link.
import browser
import icons { Icon }
import router
import ./camera
import ./jumps
import ./kept { Letter }
import ./link
import ./pair { ReaderPair }
import ./shot { Shot }

// It's counted, so that a second press is announced even though its words are the same.
data Press { letter: Letter, shot: Shot, count: Int }

pub view KeepButtons() {
  var latest: Press? = none

  fn keep(letter: Letter) {
    kept.keep(letter, camera.settled)
    @latest = Press { letter, shot: camera.settled, count: (@latest?.count else 0) + 1 }
  }

  <div class="keeping">
    for letter in Letter.all {
      <button class="small" on.click={keep(letter)}>"Keep as {letter.label}"</button>
    }

    // This isn't a toast, which would cover the controls that she needs for the next picture.
    <p role="status">
      if @latest is some(press) and kept.picture(press.letter) == press.shot {
        <span key={press.count}>"Kept as {press.letter.label}."</span>" "
        <button class="link" on.click={jumps.go_to("own-pair")}>"See your pair"</button>
      }
    </p>
  </div>
}

// What the latest press of "Copy link" made. `is_copied` is none until the browser has answered.
data Copying { a: Shot, b: Shot, address: Text, is_copied: Bool? = none }

var copying: Copying? = none

action copy_link(a: Shot, b: Shot) {
  restart if running

  page = window.location.href
  made = Copying { a, b, address: "{page.cut('#').0.cut('?').0}#{link.write(a, b)}" }
  @copying = made
  is_copied = await Clipboard.write(made.address)
  @copying = Copying { ..made, is_copied }
}

pub view OwnPair() {
  <section id="own-pair" tabindex="-1" aria-labelledby="own-pair-title">
    (in_a, in_b) = (kept.picture(:a), kept.picture(:b))
    <header><h2 id="own-pair-title">"Your own pair"</h2></header>
    <div class="buttons">
      if in_a is some(a) and in_b is some(b) {
        <button class="primary" on.click={copy_link(a, b)}>
          <Icon name={icons.link}/>"Copy link"
        </button>
        <button on.click={kept.swap()}><Icon name={icons.arrow_left_right}/>"Swap A and B"</button>
      }
      if in_a is not none or in_b is not none {
        <button on.click={kept.clear()}><Icon name={icons.trash_2}/>"Clear my pair"</button>
      }
    </div>
    <Address/>
    match (in_a, in_b) {
      (some(a), some(b)) => <ReaderPair
        a={a}
        b={b}
        on.borrow={jumps.borrow(value, "own-pair", "Back to your pair")}
      />
      (some(_), none) => <Missing which="B is missing." buttons="“Keep as B”"/>
      (none, some(_)) => <Missing which="A is missing." buttons="“Keep as A”"/>
      (none, none) => <Missing which="A and B are missing." buttons="“Keep as A” or “Keep as B”"/>
    }
  </section>
}

view Missing(which: Str, buttons: Str) {
  <p class="missing">
    <b>{which}</b>" Set the camera for a picture, and press {buttons}, under the sliders."
  </p>
}

view Address() {
  // A link to an earlier pair is never left showing.
  live is_current = kept.picture(:a) == @copying?.a and kept.picture(:b) == @copying?.b
  live shown = if @is_current { @copying } else { none }

  <div class="address" class.open={@shown is not none}>
    <p role="status">
      match @shown?.is_copied {
        some(true) => "Copied. This link holds both pictures:"
        some(false) => "This browser wouldn't copy the link, so copy it from here:"
        none => {}
      }
    </p>
    if @shown is some(made) {
      <textarea readonly rows="1" aria-label="Link to your pair" value={made.address}></textarea>
    }
  </div>
}

// The address is all that holds a shared pair, so opening one can't change anything of hers.
pub view SharedPair() {
  live text = router.fragment()
  live shared = link.read(@text)

  task bring_into_view {
    restart on @text

    if link.is_meant_for_a_pair(@text) { jumps.go_to("shared-pair") }
  }

  if @shared is some((a, b)) {
    <section id="shared-pair" tabindex="-1" aria-labelledby="shared-pair-title">
      <header>
        <h2 id="shared-pair-title">"A shared pair"</h2>
        <div class="exits">
          <button
            class="primary"
            on.click={
              kept.replace_with(a, b)
              close_shared(event)
            }
          >
            "Make this my pair"
          </button>
          <button on.click={close_shared(event)}>"Close"</button>
        </div>
      </header>
      <ReaderPair
        a={a}
        b={b}
        on.borrow={jumps.borrow(value, "shared-pair", "Back to the shared pair")}
      />
    </section>
  } else if link.is_meant_for_a_pair(@text) {
    <section id="shared-pair" class="refused" tabindex="-1" aria-labelledby="refusal">
      <p id="refusal">"This link doesn't hold a pair that can be shown."</p>
      <button on.click={close_shared(event)}>"Close"</button>
    </section>
  }
}

// This replaces the link in the history, so that neither a reload nor Back opens it again.
fn close_shared(click: PointerEvent) {
  router.replace(Href.on_this_site(router.url.cut('#').0) else "#")

  // Her own pair takes this section's place. As long as the page doesn't scroll, that leaves its
  // heading under the pointer, where a second press does nothing.
  is_by_keyboard = click.click_count == 0
  if is_by_keyboard { jumps.go_to("own-pair") } else { jumps.focus_in_place("own-pair") }
}
