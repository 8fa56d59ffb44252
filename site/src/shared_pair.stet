// The section that shows a pair from a link, or says that it can't.
import router
import ./jumps
import ./kept
import ./link
import ./pair { ReaderPair }
import ./pair_section { PairSection, TopRow }

// The address is all that holds a shared pair, so opening one can't change anything of hers.
pub view SharedPair() {
  live text = router.fragment()
  live shared = link.read(@text)

  task bring_into_view {
    restart on @text

    if link.is_meant_for_a_pair(@text) { jumps.go_to("shared-pair") }
  }

  if @shared is some((a, b)) {
    <PairSection id="shared-pair" class="shared" aria-labelledby="shared-pair-title">
      <TopRow title_id="shared-pair-title" title="A shared pair">
        <div class="exits">
          <button
            class="primary"
            on.click={
              kept.replace_with(a, b)
              close(event)
            }
          >
            "Make this my pair"
          </button>
          <button on.click={close(event)}>"Close"</button>
        </div>
      </TopRow>
      <ReaderPair
        a={a}
        b={b}
        on.borrow={jumps.borrow(value, "shared-pair", "Back to the shared pair")}
      />
    </PairSection>
  } else if link.is_meant_for_a_pair(@text) {
    <PairSection id="shared-pair" class="shared refused" aria-labelledby="refusal">
      <p id="refusal">"This link doesn't hold a pair that can be shown."</p>
      <button on.click={close(event)}>"Close"</button>
    </PairSection>
  }
}

// Her own pair takes this section's place, and a second press in the same spot mustn't change it.
// Three things see to that, and second_press.tests tries them together:
// - This doesn't scroll the page, unless it was by keyboard, which has no spot.
// - This section's buttons are in its top row, where hers has only a title. That row's height and
//   the gap below it are in pair_section.css.
// - `.rest`, in app.css, keeps the page long enough that it needn't scroll back by itself.
fn close(click: PointerEvent) {
  // This replaces the link in the history, so that neither a reload nor Back opens it again.
  router.replace(Href.on_this_site(router.url.cut('#').0) else "#")

  is_by_keyboard = click.click_count == 0
  if is_by_keyboard { jumps.go_to("own-pair") } else { jumps.focus_in_place("own-pair") }
}
