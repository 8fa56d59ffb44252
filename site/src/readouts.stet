// Each thing's blur circle, measured against the limit.
import ./camera
import ./scene { Thing }
import ./words

pub view Readouts() {
  // They're in the order that the garden is drawn in, with the farthest on the left.
  <ul class="readouts" aria-label="Blur circles">
    for thing in Thing.all.reversed() { <Readout thing={thing}/> }
  </ul>
}

view Readout(thing: Thing) {
  live shot = camera.current

  <li class="readout thing-{thing.name}">
    <svg viewBox="-30 -30 60 60" aria-hidden="true">
      <circle class="disc" r={max(1.2, gauge_radius(@shot.blur(thing)))}/>
      <circle class="ring" r={gauge_radius(@shot.limit)}/>
    </svg>
    <p>
      <b>{thing.label}</b>" "
      <span class="label" class.sharp={@shot.is_sharp(thing)}>{@shot.label(thing)}</span>" "
      <small>
        <span>"{words.microns(@shot.blur(thing))} circle,"</span>" "
        <span>"{words.meters(@shot.distance(thing))} away"</span>
      </small>
    </p>
  </li>
}

// The scale is logarithmic, since a circle can be thousands of times as wide as the limit.
fn gauge_radius(microns: Int) -> F64 { min(29.0, 4.0 * (F64(microns) / 3.0).log1p()) }
