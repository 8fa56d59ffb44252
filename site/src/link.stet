// How a link holds two pictures, in the part of its address after the #. Every value has a fixed
// width, so a link that has lost or gained a character can't be taken for another. It ends in a
// letter, since a mail program leaves punctuation off the end of a link.
must not panic

import ./optics { BlurLimit, Distance, FNumber, FocalLength, Lens }
import ./shot { Sensor, Shot, Viewpoint }

const opening = "pair="
const shot_size = 40
const link_size = opening.size + 2 * shot_size + 1

pub fn write(a: Shot, b: Shot) -> Text {
  claim never panics
  claim terminates
  claim result.size == link_size and is_meant_for_a_pair(result)

  "{opening}{write_shot(a)}-{write_shot(b)}"
}

// Whether this is a link to a pair, or what's left of one, and not one to a part of the page.
pub fn is_meant_for_a_pair(text: Str) -> Bool {
  text.starts_with(opening) or (not text.is_empty() and opening.starts_with(text))
}

pub fn read(text: [u8]) -> (Shot, Shot)? {
  claim never panics
  claim terminates

  // Nothing is guessed or adjusted: only the very text that a pair is written as gives that pair.
  claim if result is some((a, b)) { text == write(a, b).bytes }

  if text.size != link_size { return none }
  a = try read_shot(text[opening.size..opening.size + shot_size])
  b = try read_shot(text[link_size - shot_size..])
  if text == write(a, b).bytes { (a, b) } else { none }
}

pub proof fn a_link_gives_the_pictures_that_it_was_made_from(a: Shot, b: Shot) {
  claim read(write(a, b)) == some((a, b))
}

pub proof fn a_link_that_is_cut_short_is_refused(a: Shot, b: Shot, left: Int) {
  require 0 < left < write(a, b).size
  claim read(write(a, b).bytes[..left]) is none
}

fn write_shot(shot: Shot) -> Text {
  claim result.size == shot_size and read_shot(result) == shot

  Lens { focal_length, f_number, focus } = shot.lens
  Viewpoint { flower, subject, tree } = shot.viewpoint
  "{digits(focal_length, 3)}-{digits(f_number, 3)}-{digits(focus, 5)}-{digits(flower, 5)}-"
    + "{digits(subject, 5)}-{digits(tree, 5)}-{digits(shot.limit, 3)}-{shot.sensor.name}"
}

fn digits(number: Int, width: Int) -> Text {
  require (width == 3 and 0 <= number < 1000) or (width == 5 and 0 <= number < 100_000)
  claim result.size == width and result.parse_digits(10) == number

  number.zero_pad(width)
}

fn read_shot(text: [u8]) -> Shot? {
  require text.size == shot_size

  lens = Lens {
    focal_length: try FocalLength.of(try text[0..3].parse_digits(10)),
    f_number: try FNumber.of(try text[4..7].parse_digits(10)),
    focus: try read_distance(text[8..13]),
  }

  flower = try read_distance(text[14..19])
  subject = try read_distance(text[20..25])
  tree = try read_distance(text[26..31])
  if not (flower < subject < tree) { return none }
  Shot {
    lens,
    viewpoint: Viewpoint { flower, subject, tree },
    limit: try BlurLimit.of(try text[32..35].parse_digits(10)),
    sensor: try Sensor.all.first_where(sensor => sensor.name.bytes == text[36..]),
  }
}

fn read_distance(text: [u8]) -> Distance? { Distance.of(try text.parse_digits(10)) }
