import ./artwork { Artwork }
import ./camera
import ./controls { Controls }
import ./garden { Garden }
import ./photo { Photo }
import ./ray_diagram { RayDiagram }
import ./readouts { Readouts }
import ./words

view Page() {
  <main class="dark">
    <Artwork/>
    <div class="spread">
      <header>
        <h1>"What Stays in Focus"</h1>
      </header>
      <Workbench/>
    </div>
  </main>
}

view Workbench() {
  <section class="workbench" aria-label="Your camera">
    <figure>
      <RayDiagram/>
      <figcaption>
        "Drag the lens, its opening or a subject. The blur is drawn enlarged."
      </figcaption>
    </figure>
    <figure class="picture" id="picture" tabindex="-1">
      <Photo shot={camera.current} number={0}/>
      <figcaption>"From here, {words.overlaps(camera.current)}."</figcaption>
    </figure>
    <Readouts/>
    <Garden/>
    <Controls/>
  </section>
}
