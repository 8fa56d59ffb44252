// The buttons under the sliders that keep the camera's picture as A or B.
import ./camera
import ./jumps
import ./kept { Letter }
import ./shot { Shot }

// It's counted, so that a second press is announced even though its words are the same.
data Press { letter: Letter, shot: Shot, count: Int }

pub view KeepButtons() {
  var latest: Press? = none

  fn keep(letter: Letter) {
    kept.keep(letter, camera.settled)
    @latest = Press { letter, shot: camera.settled, count: (@latest?.count else 0) + 1 }
  }

  <div class="keeping">
    for letter in Letter.all {
      <button class="gold small" on.click={keep(letter)}>"Keep as {letter.label}"</button>
    }

    // This isn't a toast, which would cover the controls that she needs for the next picture.
    <p role="status">
      if @latest is some(press) and kept.picture(press.letter) == press.shot {
        <span key={press.count}>"Kept as {press.letter.label}."</span>" "
        <button class="link" on.click={jumps.go_to("own-pair")}>"See your pair"</button>
      }
    </p>
  </div>
}
