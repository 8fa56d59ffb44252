import ./shot { portrait }

// Members keep their links, so this has to go on being read as it is today.
const sent =
  "pair=085-018-03000-02300-03000-09000-030-full-135-028-04764-04064-04764-10764-100-crop"

test "a link that has been sent still holds its pair" {
  (a, b) = (portrait(85, 18, 3000), Shot { ..portrait(135, 28, 4764), limit: 100, sensor: :crop })
  expect read(sent) == some((a, b)) and write(a, b) == sent
}

test "a link reads back, and doesn't if it has lost any character" (a: Shot, b: Shot) {
  text = write(a, b).into_bytes()
  expect read(text) == some((a, b))
  for at in 0..text.size {
    expect read(text[..at]) is none and read(concat([text[..at], text[at + 1..]])) is none
  }
}

test "a value is taken at the camera's limit, and refused just beyond it" {
  for (value, at_limit, beyond) in [
    ("=085", "=024", "=023"), ("-135-", "-200-", "-201-"), ("-018-", "-014-", "-013-"),
    ("-028-", "-220-", "-221-"), ("018-03000", "018-00400", "018-00399"),
    ("028-04764", "028-14000", "028-14001"), ("02300", "00400", "00399"),
    ("02300", "02999", "03000"), ("09000", "03001", "03000"), ("10764", "14000", "14001"),
    ("-030-", "-005-", "-004-"), ("-100-", "-099-", "-101-"), ("crop", "half", "huge"),
  ] {
    expect read(sent.replace(value, at_limit)) is not none
    expect read(sent.replace(value, beyond)) is none
  }
}

test "nothing is guessed from a link that's nearly right" {
  for (right, wrong) in [
    ("085", "+85"), ("085", " 85"), ("085", "85"), ("085", "8µ"), ("full-", "full_"),
    ("pair", "pear"), ("crop", "CROP"), ("crop", "crop."),
  ] {
    expect read(sent.replace(right, wrong)) is none
  }
}

expect ["p", "pair", "pair=", "pair=?", sent].all(text => is_meant_for_a_pair(text))
expect not ["", "top", "picture", "sayings"].any(text => is_meant_for_a_pair(text))
