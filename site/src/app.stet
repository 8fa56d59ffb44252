import widgets/toasts
import ./artwork { Artwork }
import ./camera
import ./controls { Controls }
import ./essay { Essay }
import ./garden { Garden }
import ./own_pair { OwnPair }
import ./photo { Photo }
import ./quiz { Quiz }
import ./ray_diagram { RayDiagram }
import ./readouts { Readouts }
import ./shared_pair { SharedPair }
import ./swipe
import ./words

view Page() {
  <main class="dark" on.pointercancel={swipe.watch_for_glide()}>
    <Artwork/>
    <div class="spread">
      <header id="top">
        <h1>"What Stays in Focus"</h1>
        <p>
          "Half of the camera club swears that long lenses blur the background more. "
          "The other half says that it's an illusion. "
          "So Mabel, the treasurer, has agreed to stand in the garden until you've settled it."
        </p>
      </header>
      <Workbench/>
      <Essay/>
    </div>
    <SharedPair/>
    <div class="rest">
      <OwnPair/>
      <Quiz/>
      <footer>
        "This lens is ideal and thin, and the three things are flat. A real lens has flaws, "
        "and diffraction softens its whole picture at the narrowest openings."
      </footer>
    </div>
    <toasts.ToastList/>
  </main>
}

view Workbench() {
  <section class="workbench" aria-label="Your camera">
    <figure>
      <RayDiagram/>
      <figcaption>"Drag the lens, its opening or a subject. This isn't to scale."</figcaption>
    </figure>
    <figure class="picture" id="picture" tabindex="-1">
      <Photo shot={camera.current}/>
      <figcaption>"From here, in or out of frame, {words.overlaps(camera.current)}."</figcaption>
    </figure>
    <Readouts/>
    <Garden/>
    <Controls/>
  </section>
}
