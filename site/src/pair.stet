// Two pictures side by side, with every setting of both.
import extra/data_table
import ./comparison { Setting }
import ./figures { Figure, Verdict }
import ./prediction { Prediction }
import ./photo { Photo }
import ./sayings { Trial }
import ./shot { Shot }
import ./words
import ./zone_strip { ZoneStrip }

// One trial of a saying, with what was measured and what that teaches.
pub view TrialPair(trial: Trial, on.borrow: Shot, on.adopt) {
  <Pair
    a={trial.a}
    b={trial.b}
    measured={trial.prediction}
    held={trial.held}
    on.borrow={on.borrow(value)}
  >
    <div class="outcome">
      <p class="lesson">
        <b class={if trial.holds() { "holds" } else { "fails" }}>
          if trial.holds() { "Here it holds." } else { "Here it fails." }
        </b>
        " {trial.lesson}"
      </p>
      <button class="small" on.click={on.adopt()}>"Make this my pair"</button>
    </div>
  </Pair>
}

const figure_columns = [
  data_table.column("figure", "Figure", sortable: false),
  data_table.column("a", "A", sortable: false, numeric: true),
  data_table.column("b", "B", sortable: false, numeric: true),
  data_table.column("verdict", "Verdict", sortable: false),
]

// Two pictures that a reader chose, with five figures in place of a lesson.
pub view ReaderPair(a: Shot, b: Shot, on.borrow: Shot) {
  live findings = Figure.all.map(figure => figure.finding(a, b))
  live table = data_table.table(@findings, finding => finding.figure, figure_columns)

  <Pair a={a} b={b} on.borrow={on.borrow(value)}>
    <div class="figures">
      <data_table.Table table={@table} label="Five figures" cards={false}>
        view cell(finding, field) {
          <span class.more={field == "verdict" and finding.verdict != Verdict.same.label}>
            {@table.cell_text(finding, field)}
          </span>
        }
      </data_table.Table>
    </div>
  </Pair>
}

// The children go under the pictures, and the settings in `held` stand out.
view Pair(
  a: Shot,
  b: Shot,
  measured: Prediction? = none,
  held: [Setting] = [],
  children: view(),
  on.borrow: Shot,
) {
  <div class="pair">
    <Print letter="A" measured={measured} shot={a} other={b} on.borrow={on.borrow(a)}/>
    <Print letter="B" measured={measured} shot={b} other={a} on.borrow={on.borrow(b)}/>
    children()
    <Ledger a={a} b={b} held={held}/>
  </div>
}

view Print(letter: Str, measured: Prediction?, shot: Shot, other: Shot, on.borrow) {
  <figure>
    <Photo shot={shot} framed={other}/>
    <span class="letter">{letter}</span>
    <ZoneStrip shot={shot} other={other}/>
    <figcaption>
      if measured is some(prediction) {
        <p class="measured">"{prediction.label()} "<b>{prediction.reading(shot)}</b></p>
      }
      <p class="sharp-things">
        "The green zone is {words.extent(shot.sharp_zone())}, so {words.sharp_things(shot)}."
      </p>
      <button class="link" on.click={on.borrow()}>"Try {letter} on your camera"</button>
    </figcaption>
  </figure>
}

const columns = [
  data_table.column("setting", "What differs", sortable: false),
  data_table.column("a", "A", sortable: false, numeric: true),
  data_table.column("b", "B", sortable: false, numeric: true),
]

view Ledger(a: Shot, b: Shot, held: [Setting]) {
  live changes = comparison.changes(a, b)
  live constants = comparison.constants(a, b)
  live table = data_table.table(@changes, change => change.setting, columns)

  <div class="ledger">
    if @changes.is_empty() {
      <p class="no-changes">"Nothing differs."</p>
    } else {
      <data_table.Table table={@table} label="Settings that differ" cards={false}>
        // A phrase may wrap, but a number stays with its unit.
        view cell(change, field) {
          text = @table.cell_text(change, field)
          <span class.phrase={not text.bytes.any(c => c.is_digit())}>{text}</span>
        }
      </data_table.Table>
    }
    <h4>
      if @constants.is_empty() { "Nothing is held constant." } else { "Held constant" }
    </h4>
    <ul class="constants">
      for setting in @constants {
        <li class.promised={held.has(setting)}>"{setting.label}: {setting.reading(a)}"</li>
      }
    </ul>
  </div>
}
