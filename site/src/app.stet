import ./artwork { Artwork }
import ./bench
import ./photo { Photo }

view Page() {
  <main class="dark">
    <Artwork/>
    <h1>"What Stays in Focus"</h1>
    <Photo shot={bench.first_shot} number={0}/>
  </main>
}
