// The buttons that keep the camera's picture, and the section that shows what's been kept.
import icons { Icon }
import ./camera
import ./jumps
import ./kept { Letter }
import ./pair { ReaderPair }
import ./sayings { Saying }
import ./shot { Shot }

// It's counted, so that a second press is announced even though its words are the same.
data Press { letter: Letter, shot: Shot, count: Int }

pub view KeepButtons() {
  var latest: Press? = none

  fn keep(letter: Letter) {
    kept.keep(letter, camera.settled)
    @latest = Press { letter, shot: camera.settled, count: (@latest?.count else 0) + 1 }
  }

  <div class="keeping">
    for letter in Letter.all {
      <button class="small" on.click={keep(letter)}>"Keep as {letter.label}"</button>
    }

    // This isn't a toast, which would cover the controls that she needs for the next picture.
    <p role="status">
      if @latest is some(press) and kept.picture(press.letter) == press.shot {
        <span key={press.count}>"Kept as {press.letter.label}."</span>" "
        <button class="link" on.click={jumps.go_to("own-pair")}>"See your pair"</button>
      }
    </p>
  </div>
}

pub view OwnPair() {
  <section id="own-pair" tabindex="-1" aria-labelledby="own-pair-title">
    (in_a, in_b) = (kept.picture(:a), kept.picture(:b))
    <header>
      <h2 id="own-pair-title">"Your own pair"</h2>
      if in_a is not none and in_b is not none {
        <button on.click={kept.swap()}><Icon name={icons.arrow_left_right}/>"Swap A and B"</button>
      }
      if in_a is not none or in_b is not none {
        <button on.click={kept.clear()}><Icon name={icons.trash_2}/>"Clear my pair"</button>
      }
    </header>
    match (in_a, in_b) {
      (some(a), some(b)) => <ReaderPair
        a={a}
        b={b}
        number={Saying.all.size + 1}
        on.borrow={jumps.borrow(value, "own-pair", "Back to your pair")}
      />
      (some(_), none) => <Missing which="B is missing." buttons="“Keep as B”"/>
      (none, some(_)) => <Missing which="A is missing." buttons="“Keep as A”"/>
      (none, none) => <Missing which="A and B are missing." buttons="“Keep as A” or “Keep as B”"/>
    }
  </section>
}

view Missing(which: Str, buttons: Str) {
  <p class="missing">
    <b>{which}</b>" Set the camera for a picture, and press {buttons}, under the sliders."
  </p>
}
