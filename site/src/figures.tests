import ./bench { first_shot }
import ./optics { FNumber, Lens }
import ./prediction { Prediction }
import ./shot { portrait }

fn line(figure: Figure, a: Shot, b: Shot) -> Text {
  found = figure.finding(a, b)
  "{found.a}, {found.b}, {found.verdict}"
}

test "her 85 mm at f/1.8 against his 135 mm at f/2.8" {
  expect Figure.all.map(figure => line(figure, portrait(85, 18, 3000), portrait(135, 28, 3000)))
    == [
      "918 µm, 1,515 µm, More in B",
      "2.6%, 4.2%, More in B",
      "9.4 cm, 9.6 cm, About the same",
      "12.9 cm, 7.9 cm, More in A",
      "59%, 59%, About the same",
    ]
}

test "the same circle is more of a smaller sensor's picture" {
  half = Shot { ..first_shot, sensor: :half }
  expect line(:circle, first_shot, half) == "1,150 µm, 1,150 µm, About the same"
  expect line(:circle_share, first_shot, half) == "3.2%, 6.4%, More in B"
}

test "half of a tenth of a percent is rounded up" {
  // Over 36 mm, 918 µm is exactly 2.55%.
  expect portrait(85, 18, 3000).blur(:tree) == 918
  expect Figure.circle_share.reading(portrait(85, 18, 3000)) == "2.6%"
}

test "a tenth more counts, and anything less doesn't" {
  expect line(:tree_covered, first_shot, portrait(110, 20, 3000)) == "10.0 cm, 11.0 cm, More in B"
  expect line(:tree_covered, first_shot, portrait(109, 20, 3000))
    == "10.0 cm, 10.9 cm, About the same"
}

test "a verdict goes by the written figures, and not the true ones" {
  // These are really 12.375 and 13.5 mm, which are only 9% apart.
  expect line(:tree_covered, portrait(99, 160, 3000), portrait(108, 160, 3000))
    == "1.2 cm, 1.4 cm, More in B"
}

test "an endless depth beats any other, and ties with its like" {
  wide = portrait(24, 220, 3000)
  expect line(:depth, wide, portrait(35, 220, 3000)) == "endless, endless, About the same"
  expect line(:depth, wide, first_shot) == "endless, 10.4 cm, More in A"
  expect line(:depth, close_up(20), wide) == "under 2 mm, endless, More in B"
}

test "a depth in meters is compared with one in centimeters by its length" {
  expect line(:depth, portrait(70, 40, 5000), portrait(70, 80, 1500)) == "1.224 m, 21 cm, More in A"
}

fn close_up(f_number: FNumber) -> Shot {
  Shot { ..first_shot, lens: Lens { focal_length: 100, f_number, focus: 400 } }
}

test "under 2 mm is about the same as anything up to 0.2 cm" {
  expect line(:depth, close_up(20), close_up(20)) == "under 2 mm, under 2 mm, About the same"
  expect line(:depth, close_up(20), close_up(40)) == "under 2 mm, 0.2 cm, About the same"
  expect line(:depth, close_up(20), close_up(80)) == "under 2 mm, 0.4 cm, More in B"
}

test "two zeros are about the same, and anything beats one" {
  on_tree = Shot { ..first_shot, lens: Lens { ..first_shot.lens, focus: 9000 } }
  expect line(:circle, on_tree, on_tree) == "0 µm, 0 µm, About the same"
  expect line(:circle_share, on_tree, on_tree) == "0.0%, 0.0%, About the same"
  expect line(:tree_covered, on_tree, portrait(24, 220, 3000)) == "0.0 cm, 0.2 cm, More in B"
}

test "four of the figures read as in the sayings" (taken: Shot) {
  height = apparent_height(taken, :tree) / apparent_height(taken, :subject)
  for (figure, written) in [
    (Figure.circle, words.microns(taken.blur(:tree))),
    (Figure.tree_covered, "{(taken.blur_on_tree() / 10.0).to_fixed(1)} cm"),
    (Figure.depth, words.depth(taken.sharp_zone())),
    (Figure.tree_height, "{(100.0 * height).to_fixed(0)}%"),
  ] {
    expect figure.reading(taken) == written
    for prediction in [Prediction.more(figure), Prediction.less(figure)] {
      expect prediction.label() == figure.label and prediction.reading(taken) == written
    }
  }
}

test "every half of a tenth up to 500, and the floats beside it, are rounded as to_fixed does" {
  for count in 0..5000 {
    half = (F64(count) + 0.5) / 10.0
    for value in [half.nextafter(0.0), half, half.nextafter(1000.0)] {
      expect tenths(nearest_tenths(value)) == value.to_fixed(1)
    }
  }
}
