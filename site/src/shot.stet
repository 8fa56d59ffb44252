// Everything that decides a picture, and what can be said about that picture.
must not panic

import ./optics { BlurLimit, Distance, FNumber, FocalLength, Lens, Zone }
import ./outline
import ./scene { Thing }

pub table Sensor | label: Str   | width: Int {
  half           | "Half size"  | 18
  crop           | "APS-C"      | 24
  full           | "Full frame" | 36
}

// How far each thing is from the lens. This is all that the camera's position decides.
pub data Viewpoint { flower: Distance, subject: Distance, tree: Distance }
  where flower < subject and subject < tree

// No field has a default, so a shot can't be judged by a limit that nobody chose.
pub data Shot { lens: Lens, viewpoint: Viewpoint, sensor: Sensor, limit: BlurLimit }

pub fn Viewpoint.distance(self, thing: Thing) -> Distance {
  match thing {
    :flower => @flower
    :subject => @subject
    :tree => @tree
  }
}

// A picture of Mabel in focus, with everything in its usual place.
pub fn portrait(focal_length: FocalLength, f_number: FNumber, distance: Distance) -> Shot {
  require optics.closest <= distance - 700 and distance + 6000 <= optics.farthest

  Shot {
    lens: Lens { focal_length, f_number, focus: distance },
    viewpoint: Viewpoint { flower: distance - 700, subject: distance, tree: distance + 6000 },
    sensor: :full,
    limit: 30,
  }
}

pub fn Shot.distance(self, thing: Thing) -> Distance {
  claim never panics
  claim terminates
  claim result == [@viewpoint.flower, @viewpoint.subject, @viewpoint.tree][Int(thing)]

  @viewpoint.distance(thing)
}

// The width that the page gives for a thing's blur circle: the fewest microns that it fits in.
pub fn Shot.blur(self, thing: Thing) -> Int {
  claim never panics
  claim terminates
  claim optics.lands_within(@lens, @distance(thing), result)
    and not optics.lands_within(@lens, @distance(thing), result - 1)

  @lens.blur(@distance(thing))
}

pub fn Shot.is_sharp(self, thing: Thing) -> Bool {
  claim never panics
  claim terminates
  claim result == optics.lands_within(@lens, @distance(thing), @limit)

  // Nothing sharp stands outside the green zone, and nothing blurred stands inside it.
  claim result == @sharp_zone().has(@distance(thing))

  @lens.is_sharp(@distance(thing), @limit)
}

// The word that the page puts beside a thing.
pub fn Shot.label(self, thing: Thing) -> Text {
  claim never panics
  claim terminates
  claim (result == "sharp") == optics.lands_within(@lens, @distance(thing), @limit)
  claim result == "sharp" or result == "blurred"

  // The reader never sees a word that the number beside it contradicts, and what she has focused
  // on is never called blurred.
  claim (result == "sharp") == (@blur(thing) <= @limit)
  claim if @distance(thing) == @lens.focus { result == "sharp" }

  if @is_sharp(thing) { "sharp" } else { "blurred" }
}

pub fn Shot.sharp_zone(self) -> Zone {
  claim never panics
  claim terminates
  claim every distance: Int {
    if distance > 0 {
      result.has(distance) == optics.lands_within(@lens, distance, @limit)
    }
  }

  @lens.sharp_zone(@limit)
}

// How many millimeters the picture takes in from side to side, where a thing stands.
pub fn Shot.field_width(self, thing: Thing) -> F64 {
  F64(@sensor.width) / @lens.magnification(@distance(thing))
}

// The share of this picture's width that `inner` takes in, if it's a clearly narrower view from the
// same spot.
pub fn Shot.crop_to(self, inner: Shot) -> F64? {
  share = inner.field_width(:subject) / @field_width(:subject)
  if inner.viewpoint == @viewpoint and share < 0.97 { share } else { none }
}

// How much of the tree its own blur circle covers, in millimeters.
pub fn Shot.blur_on_tree(self) -> F64 {
  @lens.opening() * F64((@viewpoint.tree - @lens.focus).abs()) / F64(@lens.focus)
}

// Whether two things overlap in the image, before it's blurred or cut to the sensor's size.
pub fn Shot.overlaps(self, a: Thing, b: Thing) -> Bool {
  claim never panics
  claim terminates
  claim result == any one in a.outline() {
    any other in b.outline() {
      outline.images_overlap(@lens, one, @distance(a), other, @distance(b))
    }
  }

  prove every one in a.outline() {
    every other in b.outline() {
      outline.images_overlap(@lens, one, @distance(a), other, @distance(b))
        == outline.meet_when_scaled(one, @distance(b), other, @distance(a))
    }
  } by {
    outline.no_lens_changes_an_overlap(@lens, one, @distance(a), other, @distance(b))
  }

  a.outline().any(
    one => b.outline().any(other => outline.are_in_line(one, @distance(a), other, @distance(b)))
  )
}

pub proof fn only_the_viewpoint_decides_overlaps(one: Shot, other: Shot, a: Thing, b: Thing) {
  require one.viewpoint == other.viewpoint
  claim one.overlaps(a, b) == other.overlaps(a, b)
}
