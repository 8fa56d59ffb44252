// The sayings, for the reader to judge. Each one opens into its trials once she has.
import icons { Icon }
import json { Json }
import storage
import widgets/tabs
import ./jumps
import ./pair { TrialPair }
import ./sayings { Saying }

// What she answered, by the saying's name.
data Answers { given: Map<Text, Bool> = Map() }
Answers is Json

live answers = storage.slot("answers", Answers {})
live judged = Saying.all.count(saying => answer_to(saying) is not none)
live right = Saying.all.count(saying => answer_to(saying) == saying.is_true())

fn answer_to(saying: Saying) -> Bool? { @answers.value.given.get(saying.name) }

// The first answer stands, since by the second she has seen the verdict.
fn judge(saying: Saying, answer: Bool) {
  @answers.change(saved => if not saved.given.has(saying.name) {
    saved.given[saying.name] = answer
  })
}

fn start_over() {
  @answers.set(Answers {})
  jumps.go_to("sayings")
}

fn truth(is_true: Bool) -> Str {
  if is_true { "True" } else { "False" }
}

pub view Quiz() {
  <section id="sayings" tabindex="-1">
    <h2>"Six things you'll hear at the club"</h2>
    <p class="prose">
      "Call a saying true if it comes true when you change one thing, and leave the rest alone. "
      "A difference of less than a tenth doesn't count."
    </p>
    for saying in Saying.all { <Card saying={saying}/> }
    <Tally/>
  </section>
}

view Card(saying: Saying) {
  live answer = answer_to(saying)

  <article id="saying-{saying.name}" tabindex="-1">
    <header>
      <h3>"“{saying.quote}”"</h3>
      <div class="choices" role="group" aria-label={saying.quote}>
        for choice in [true, false] {
          <button
            class="gold"
            aria-pressed={@answer == choice}
            disabled={@answer == (not choice)}
            on.click={judge(saying, choice)}
          >
            {truth(choice)}
          </button>
        }
      </div>
    </header>
    <div role="status">
      if @answer is some(given) {
        <p class="verdict">
          if given == saying.is_true() { "You're right. " } else { "The pictures disagree. " }
          <b class={if saying.is_true() { "holds" } else { "fails" }}>
            "{truth(saying.is_true())}."
          </b>
          " {saying.condition}"
        </p>
      }
    </div>
    if @answer is not none { <Trials saying={saying}/> }
  </article>
}

view Trials(saying: Saying) {
  var chosen = 0

  <tabs.Tabs
    id="trials-{saying.name}"
    aria-label="What's held constant"
    items={List.filled_by(saying.trials().size, i => Int(i))}
    selected={@chosen}
    on.select={@chosen = value}
  >
    view label(index) {
      trial = saying.trials()[index]
      <span class={if trial.holds() { "holds" } else { "fails" }}>
        <Icon name={if trial.holds() { icons.check } else { icons.x }}/>
      </span>
      {trial.title}
    }
  </tabs.Tabs>
  <tabs.Panel id="trials-{saying.name}">
    shown = saying.trials()[@chosen]
    <TrialPair
      trial={shown}
      on.borrow={jumps.borrow(value, "saying-{saying.name}", "Back to the saying")}
      on.adopt={jumps.adopt(shown.a, shown.b)}
    />
  </tabs.Panel>
}

view Tally() {
  <footer>
    if @judged == Saying.all.size {
      <h2>"For the minutes"</h2>
      <p class="prose" id="tally">"You called {@right} of the {@judged} correctly."</p>
      <p class="prose">
        "Both halves of the club were right. Where you stand sets the perspective, "
        "and from there, the focus and the opening's width set how much each circle smears. "
        "Focal length only enlarges the result. So when you next hear a saying, ask what was held still. "
        "Mabel would like to come in now."
      </p>
    } else {
      <p class="prose" id="tally">"You've judged {@judged} of {Saying.all.size}."</p>
    }
    if @judged > 0 {
      <button on.click={start_over()}>"Clear my answers"</button>
    }
  </footer>
}
