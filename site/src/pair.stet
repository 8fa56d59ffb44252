// One trial of a saying: its two pictures, what was measured, and every setting of both.
import extra/data_table
import ./comparison
import ./photo { Photo }
import ./sayings { Trial }
import ./scene { Thing }
import ./shot { Shot }
import ./words
import ./zone_strip { ZoneStrip }

// `number` has to be 1 or more, and unique among the pairs on the page.
pub view Pair(trial: Trial, number: Int, on.borrow: Shot) {
  <div class="pair">
    <Print
      letter="A"
      trial={trial}
      shot={trial.a}
      other={trial.b}
      number={2 * number}
      on.borrow={on.borrow(trial.a)}
    />
    <Print
      letter="B"
      trial={trial}
      shot={trial.b}
      other={trial.a}
      number={2 * number + 1}
      on.borrow={on.borrow(trial.b)}
    />
    <p class="lesson">
      <b class={if trial.holds() { "holds" } else { "fails" }}>
        if trial.holds() { "Here it holds." } else { "Here it fails." }
      </b>
      " {trial.lesson}"
    </p>
    <Ledger trial={trial}/>
  </div>
}

view Print(letter: Str, trial: Trial, shot: Shot, other: Shot, number: Int, on.borrow) {
  <figure>
    <Photo shot={shot} number={number} framed={other}/>
    <span class="letter">{letter}</span>
    <ZoneStrip shot={shot}/>
    <figcaption>
      <p class="measured">"{trial.prediction.label} "<b>{trial.prediction.reading(shot)}</b></p>
      <p class="sharp-things">
        "The green zone is {words.extent(shot.sharp_zone())}, so {words.sharp_things(shot)}."
      </p>
      <button class="link" on.click={on.borrow()}>"Try {letter} on your camera"</button>
    </figcaption>
  </figure>
}

const columns = [
  data_table.column("setting", "What differs", sortable: false),
  data_table.column("a", "A", sortable: false, numeric: true),
  data_table.column("b", "B", sortable: false, numeric: true),
]

view Ledger(trial: Trial) {
  live changes = comparison.changes(trial.a, trial.b)
  live table = data_table.table(@changes, change => change.setting, columns)

  <div class="ledger">
    <data_table.Table table={@table} label="Settings that differ" cards={false}/>
    <h4>"Held constant"</h4>
    <ul class="constants">
      for setting in comparison.constants(trial.a, trial.b) {
        <li class.promised={trial.held.has(setting)}>
          "{setting.label}: {setting.reading(trial.a)}"
        </li>
      }
    </ul>
  </div>
}
