// A small map of a shot's sharp zone. A pair's strips have the same scale, so that they can be
// compared.
import ./scene { Thing }
import ./shot { Shot }

const camera_x = 384.0
const usual_scale = 0.03
const margin = 6.0

fn reach(shot: Shot) -> Int { max(shot.viewpoint.tree, shot.lens.focus) }

// The scale shrinks only if a tree or a focus, here or in `other`, would be off the end.
pub view ZoneStrip(shot: Shot, other: Shot) {
  live zone = shot.sharp_zone()
  live scale = min(usual_scale, (camera_x - margin) / F64(max(reach(shot), reach(other))))

  fn x_of(distance: Int) -> F64 { max(0.0, camera_x - @scale * F64(distance)) }

  // The caption below says the same in words.
  <svg class="strip" viewBox="0 0 400 26" aria-hidden="true">
    far_x = @zone.far.map(far => x_of(far)) else 0.0
    <path class="track" d="M0 13H{camera_x}"/>
    for thing in Thing.all {
      <circle class="thing-{thing.name}" cx={x_of(shot.distance(thing))} cy="13" r="4.5"/>
    }
    <rect class="band" x={far_x} y="3" width={x_of(@zone.near) - far_x} height="20"/>
    <path class="focus" d="M{x_of(shot.lens.focus)} 0v26"/>
    <path class="camera" d="M{camera_x} 10h6v-3h9v12h-9v-3h-6z"/>
  </svg>
}
