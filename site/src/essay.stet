// The essay. Each part ends in buttons that work the reader's camera.
import ./camera
import ./figures { Figure }
import ./photo { Photo }
import ./scene { Thing }
import ./shot { Shot }
import ./widest_view
import ./words

pub view Essay() {
  <article><Focus/><Opening/><Limit/><Zoom/><Walk/></article>
}

view Focus() {
  <section>
    <h2>"Move the focus"</h2>
    <p>
      "Light leaves Mabel's earring in a cone, and the lens folds that cone back to a point. "
      "Light from the tree meets too soon, and has spread again by the time it reaches the sensor. "
      "Light from the hollyhock hasn't met yet."
    </p>
    <p>
      "Either way, a point lands as a disc, called its "<dfn>"blur circle"</dfn>". "
      "You can see one for each bulb in the tree. Focusing picks the one distance that's spared."
    </p>
    <div class="tries">
      for thing in Thing.all.reversed() {
        <Try lead="Focus on" text={thing.phrase} on.click={camera.play(:focus(thing))}/>
      }
    </div>
  </section>
}

view Opening() {
  <section>
    <h2>"Narrow the opening"</h2>
    <p>
      "A narrower opening lets in thinner cones. They cross in the same places, "
      "but every circle shrinks."
    </p>
    <p>
      "An f-number is a fraction: f/2 is an opening half as wide as the focal length. "
      "So at the same f-number, a longer lens has a wider hole. Keep that in mind."
    </p>
    <div class="tries">
      <Try lead="Narrow to" text="f/22" on.click={camera.play(:opening(220))}/>
      <Try lead="Open to" text="f/1.4" on.click={camera.play(:opening(14))}/>
    </div>
  </section>
}

// Its three blur circles fall between the three limits below.
const borderline = shot.portrait(70, 220, 3000)

view Limit() {
  <section>
    <h2>"Decide what counts as sharp"</h2>
    <p>
      "A small enough circle passes for a point. You choose how small, and that limit is the dashed "
      "ring beside each name. A thing is sharp when its circle fits the ring. The stretch of garden "
      "where that happens, shown in green, is the "<dfn>"depth of field"</dfn>"."
    </p>
    <p>
      "Circles are measured on the sensor, in thousandths of a millimeter (µm). "
      "These buttons all set your camera to one picture, at 70 mm and f/22, "
      "and only the judge changes."
    </p>
    <div class="tries">
      <Try lead="Poster" text="10 µm" on.click={camera.load(Shot { ..borderline, limit: 10 })}/>
      <Try lead="Print" text="30 µm" on.click={camera.load(Shot { ..borderline, limit: 30 })}/>
      <Try
        lead="Thumbnail"
        text="100 µm"
        on.click={camera.load(Shot { ..borderline, limit: 100 })}
      />
    </div>
    <p class="judgment">
      "With a limit of {camera.reading(:limit)}, {words.sharp_things(camera.current)}."
    </p>
    <p>
      "A smaller sensor is enlarged more to make the same print, circles and all, "
      "so it needs a stricter limit. Turn on “Scale the limit with the sensor”, "
      "and your limit follows the sensor's width, as far as its slider goes."
    </p>
  </section>
}

view Zoom() {
  live widest = widest_view.of(camera.setup)

  <section>
    <h2>"Zoom, and stand still"</h2>
    <p>
      "A longer lens enlarges the middle of the same view. It can blur an edge, or crop it out, "
      "but it can't see round anything. Whatever the hollyhock hides of Mabel's sleeve stays hidden."
    </p>
    <figure id="whole-view">
      <Photo shot={@widest} framed={camera.current}/>
      <figcaption>
        "The widest view from here. Your picture "
        if @widest.crop_to(camera.current) is none { "takes in all of it." } else { "is the box." }
      </figcaption>
    </figure>
    <div class="tries">
      <Try lead="Zoom out to" text="35 mm" on.click={camera.play(:zoom(35))}/>
      <Try lead="Zoom in to" text="150 mm" on.click={camera.play(:zoom(150))}/>
    </div>
  </section>
}

view Walk() {
  live current = camera.current

  <section>
    <h2>"Walk backward"</h2>
    <p>
      "Now go back to the first portrait, and zoom as you walk, so that Mabel stays the same size. "
      "The hollyhock slides across her shoulder, and the tree looms up behind her."
    </p>
    <div class="tries">
      <Try
        lead="Walk in to"
        text="1.5 m"
        aria-describedby="walk-warning"
        on.click={camera.play(:walk(50))}
      />
      <Try
        lead="Walk back to"
        text="6 m"
        aria-describedby="walk-warning"
        on.click={camera.play(:walk(200))}
      />
    </div>
    <p id="walk-warning">
      <small>
        "If you've changed the framing or the garden, the walk starts over at f/2, "
        "and keeps only your blur limit. If that's following the sensor, it's scaled to full frame."
      </small>
    </p>
    <dl id="walk-figures">
      <div><dt>{Figure.circle.label}</dt><dd>{Figure.circle.reading(@current)}</dd></div>
      <div><dt>"How much tree it covers"</dt><dd>{Figure.tree_covered.reading(@current)}</dd></div>
      <div><dt>{Figure.depth.label}</dt><dd>{Figure.depth.reading(@current)}</dd></div>
    </dl>
    <p>
      "The circles swell, as one half of the club promised. But the tree swells just as fast, "
      "so each circle smears the same few leaves, as the other half said. "
      "They've been measuring different things."
    </p>
  </section>
}

view Try(lead: Str, text: Str, ...button) {
  <button class="gold" ...><small>{lead}</small>" {text}"</button>
}
