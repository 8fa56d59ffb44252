// The club's sayings, and the pairs of pictures that put each one to the test.
import ./comparison { Setting }
import ./prediction { Prediction }
import ./optics { Lens }
import ./shot { Shot, portrait }

pub table Saying | quote: Str                                    | condition: Str {
  long_lens      | "Long lenses blur the background more."       | "Keep the f-number, and your spot or your framing, and the circles grow."
  compression    | "A long lens compresses perspective."         | "To make it hold, keep your subject's size by walking backward."
  stopping_down  | "Stop down, and you get more depth of field." | "It holds if you keep your lens, your distance and your blur limit."
  wide_lens      | "Wide lenses have more depth of field."       | "It holds if you keep your distance and your f-number."
  big_sensor     | "A bigger sensor has less depth of field."    | "To make it hold, keep the view and the f-number, with a longer lens."
  thirds         | "Depth of field is a third in front, and two thirds behind." | "To make it hold, keep the focus at a third of the hyperfocal distance."
}

// `held` has the settings that the title promises to keep. A trial has no written outcome, since
// that's worked out from its two shots.
pub data Trial {
  title: Text,
  held: List<Setting>,
  prediction: Prediction,
  a: Shot,
  b: Shot,
  lesson: Text,
}

pub fn Trial.holds(self) -> Bool { @prediction.holds(@a, @b) }

// A saying counts as true if it holds in its first trial, where just one control is touched.
pub fn Saying.is_true(self) -> Bool { @trials()[0].holds() }

pub fn Saying.trials(self) -> [Trial] {
  match self {
    :long_lens => long_lens
    :compression => compression
    :stopping_down => stopping_down
    :wide_lens => wide_lens
    :big_sensor => big_sensor
    :thirds => thirds
  }
}

const long_lens: List<Trial> = [
  Trial {
    title: "Same spot and f-number",
    held: [:distance, :f_number],
    prediction: :more(:circle),
    a: portrait(50, 20, 3000),
    b: portrait(135, 20, 3000),
    lesson: "The long lens wins twice. It magnifies the blur along with everything else, and at "
      + "the same f-number its opening is wider.",
  },
  Trial {
    title: "Same framing and f-number",
    held: [:framing, :f_number],
    prediction: :more(:circle),
    a: portrait(50, 20, 1500),
    b: portrait(200, 20, 6000),
    lesson: "Walk back until Mabel is the same size, and the long lens still makes bigger "
      + "circles. Its opening is four times as wide.",
  },
  Trial {
    title: "Measured against the tree",
    held: [:framing, :f_number],
    prediction: :more(:tree_covered),
    a: portrait(50, 20, 1500),
    b: portrait(200, 20, 6000),
    lesson: "These are the same two pictures. The tree has grown as much as the circles have, "
      + "so no more of its detail is lost. This is what the doubters mean.",
  },
  Trial {
    title: "Same framing and opening",
    held: [:framing, :opening],
    prediction: :more(:circle),
    a: portrait(50, 20, 1500),
    b: portrait(200, 80, 6000),
    lesson: "Give both lenses a hole of the same width, and the long one blurs less. It was the "
      + "wider opening that did the work.",
  },
]

const compression: List<Trial> = [
  Trial {
    title: "Same spot",
    held: [:distance],
    prediction: :more(:tree_height),
    a: portrait(50, 160, 6000),
    b: portrait(200, 160, 6000),
    lesson: "B is the box in A, enlarged. The proportions are the same, and so are the "
      + "overlaps.",
  },
  Trial {
    title: "Same framing",
    held: [:framing],
    prediction: :more(:tree_height),
    a: portrait(50, 160, 1500),
    b: portrait(200, 160, 6000),
    lesson: "Now the tree looms, but your feet did that. In A it's five times as far away as "
      + "Mabel, and in B only twice.",
  },
]

const stopping_down: List<Trial> = [
  Trial {
    title: "Same lens, spot and limit",
    held: [:focal_length, :distance, :limit],
    prediction: :more(:depth),
    a: portrait(70, 20, 3000),
    b: portrait(70, 220, 3000),
    lesson: "Thinner cones make smaller circles, so things can stand farther from the focus "
      + "before theirs outgrow the limit.",
  },
  Trial {
    title: "But step closer",
    held: [:focal_length, :limit],
    prediction: :more(:depth),
    a: portrait(70, 40, 5000),
    b: portrait(70, 80, 1500),
    lesson: "Doubling the f-number roughly doubles the depth, but halving the distance roughly "
      + "quarters it. A few steps can undo the dial.",
  },
  Trial {
    title: "But print it larger",
    held: [:focal_length, :distance],
    prediction: :more(:depth),
    a: portrait(70, 40, 5000),
    b: Shot { ..portrait(70, 80, 5000), limit: 10 },
    lesson: "The circles are half as wide, but a print that's three times as large needs a "
      + "limit that's three times as strict.",
  },
]

const wide_lens: List<Trial> = [
  Trial {
    title: "Same spot and f-number",
    held: [:distance, :f_number],
    prediction: :more(:depth),
    a: portrait(150, 40, 4500),
    b: portrait(50, 40, 4500),
    lesson: "The wide lens makes everything smaller, including the blur, and its opening is "
      + "narrower too.",
  },
  Trial {
    title: "Same framing and f-number",
    held: [:framing, :f_number],
    prediction: :more(:depth),
    a: portrait(150, 40, 4500),
    b: portrait(50, 40, 1500),
    lesson: "Walk in until Mabel is the same size, and the advantage is gone. The tree looks "
      + "crisper, but it's still well outside the sharp zone.",
  },
]

const big_sensor: List<Trial> = [
  Trial {
    title: "Same lens and spot",
    held: [:focal_length, :f_number, :distance],
    prediction: :less(:depth),
    a: Shot { ..portrait(70, 20, 4000), sensor: :half },
    b: portrait(70, 20, 4000),
    lesson: "The light doesn't know how big the sensor is. It makes the same circles, and the "
      + "bigger sensor just catches more of the garden. Print both at one size, and B "
      + "would even seem to have more depth.",
  },
  Trial {
    title: "Similar view, same f-number",
    held: [:f_number, :distance],
    prediction: :less(:depth),
    a: small_camera,
    b: portrait(100, 20, 3000),
    lesson: "For nearly the same view, the bigger sensor needs twice the lens, with twice the "
      + "opening. The small one has half the limit, since it's enlarged twice as much for a "
      + "print.",
  },
  Trial {
    title: "Similar view, same opening",
    held: [:opening, :distance],
    prediction: :less(:depth),
    a: small_camera,
    b: portrait(100, 40, 3000),
    lesson: "Look through the same hole from the same spot, and you get nearly the same "
      + "picture, whatever camera is behind it.",
  },
]

const small_camera = Shot { ..portrait(50, 20, 3000), sensor: :half, limit: 15 }

const thirds: List<Trial> = [
  Trial {
    title: "Same lens and f-number",
    held: [:focal_length, :f_number],
    prediction: :third_in_front,
    a: portrait(50, 80, 1500),
    b: Shot {
      ..portrait(50, 80, 1500),
      lens: Lens { focal_length: 50, f_number: 80, focus: 7500 },
    },
    lesson: "Close up, the zone is split not far from evenly. Focus on the tree, and most of it "
      + "lies behind. The share slides with the focus.",
  },
  Trial {
    title: "A third of the hyperfocal distance",
    held: [],
    prediction: :third_in_front,
    a: portrait(50, 80, 3500),
    b: portrait(50, 160, 1800),
    lesson: "The hyperfocal distance is the nearest focus that makes the horizon sharp: 10.5 m "
      + "for A, and 5.3 m for B. Focus a third of the way there, and the saying works.",
  },
]
