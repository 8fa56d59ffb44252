import test_tabs { BrowserTab, css, open_tab }
import ./reading { figure, number, numbers }
import ./sayings { Saying }
import ./steps { say }
import ./textbook { blur_circle }

with test_tabs

const headings: List<Text> = [
  "Focal length", "F-number", "Distance to Mabel", "Focus", "Hollyhock to Mabel", "Mabel to tree",
  "Sensor", "Blur limit", "Opening's width", "View's width at Mabel",
]

// A and then B for each trial, in the order of the headings. The two widths were worked out apart
// from the page.
fn pictures(saying: Saying) -> List<Text> {
  match saying {
    :long_lens => [
      "50 mm, f/2, 3 m, 3 m, 0.7 m, 6 m, Full frame, 30 µm, 25 mm, 2.124 m",
      "135 mm, f/2, 3 m, 3 m, 0.7 m, 6 m, Full frame, 30 µm, 67.5 mm, 0.764 m",
      "50 mm, f/2, 1.5 m, 1.5 m, 0.7 m, 6 m, Full frame, 30 µm, 25 mm, 1.044 m",
      "200 mm, f/2, 6 m, 6 m, 0.7 m, 6 m, Full frame, 30 µm, 100 mm, 1.044 m",
      "50 mm, f/2, 1.5 m, 1.5 m, 0.7 m, 6 m, Full frame, 30 µm, 25 mm, 1.044 m",
      "200 mm, f/2, 6 m, 6 m, 0.7 m, 6 m, Full frame, 30 µm, 100 mm, 1.044 m",
      "50 mm, f/2, 1.5 m, 1.5 m, 0.7 m, 6 m, Full frame, 30 µm, 25 mm, 1.044 m",
      "200 mm, f/8, 6 m, 6 m, 0.7 m, 6 m, Full frame, 30 µm, 25 mm, 1.044 m",
    ]
    :compression => [
      "50 mm, f/16, 6 m, 6 m, 0.7 m, 6 m, Full frame, 30 µm, 3.125 mm, 4.284 m",
      "200 mm, f/16, 6 m, 6 m, 0.7 m, 6 m, Full frame, 30 µm, 12.5 mm, 1.044 m",
      "50 mm, f/16, 1.5 m, 1.5 m, 0.7 m, 6 m, Full frame, 30 µm, 3.125 mm, 1.044 m",
      "200 mm, f/16, 6 m, 6 m, 0.7 m, 6 m, Full frame, 30 µm, 12.5 mm, 1.044 m",
    ]
    :stopping_down => [
      "70 mm, f/2, 3 m, 3 m, 0.7 m, 6 m, Full frame, 30 µm, 35 mm, 1.506 m",
      "70 mm, f/22, 3 m, 3 m, 0.7 m, 6 m, Full frame, 30 µm, 3.181 mm, 1.506 m",
      "70 mm, f/4, 5 m, 5 m, 0.7 m, 6 m, Full frame, 30 µm, 17.5 mm, 2.535 m",
      "70 mm, f/8, 1.5 m, 1.5 m, 0.7 m, 6 m, Full frame, 30 µm, 8.75 mm, 0.735 m",
      "70 mm, f/4, 5 m, 5 m, 0.7 m, 6 m, Full frame, 30 µm, 17.5 mm, 2.535 m",
      "70 mm, f/8, 5 m, 5 m, 0.7 m, 6 m, Full frame, 10 µm, 8.75 mm, 2.535 m",
    ]
    :wide_lens => [
      "150 mm, f/4, 4.5 m, 4.5 m, 0.7 m, 6 m, Full frame, 30 µm, 37.5 mm, 1.044 m",
      "50 mm, f/4, 4.5 m, 4.5 m, 0.7 m, 6 m, Full frame, 30 µm, 12.5 mm, 3.204 m",
      "150 mm, f/4, 4.5 m, 4.5 m, 0.7 m, 6 m, Full frame, 30 µm, 37.5 mm, 1.044 m",
      "50 mm, f/4, 1.5 m, 1.5 m, 0.7 m, 6 m, Full frame, 30 µm, 12.5 mm, 1.044 m",
    ]
    :big_sensor => [
      "70 mm, f/2, 4 m, 4 m, 0.7 m, 6 m, Half size, 30 µm, 35 mm, 1.01 m",
      "70 mm, f/2, 4 m, 4 m, 0.7 m, 6 m, Full frame, 30 µm, 35 mm, 2.021 m",
      "50 mm, f/2, 3 m, 3 m, 0.7 m, 6 m, Half size, 15 µm, 25 mm, 1.062 m",
      "100 mm, f/2, 3 m, 3 m, 0.7 m, 6 m, Full frame, 30 µm, 50 mm, 1.044 m",
      "50 mm, f/2, 3 m, 3 m, 0.7 m, 6 m, Half size, 15 µm, 25 mm, 1.062 m",
      "100 mm, f/4, 3 m, 3 m, 0.7 m, 6 m, Full frame, 30 µm, 25 mm, 1.044 m",
    ]
    :thirds => [
      "50 mm, f/8, 1.5 m, 1.5 m, 0.7 m, 6 m, Full frame, 30 µm, 6.25 mm, 1.044 m",
      "50 mm, f/8, 1.5 m, 7.5 m, 0.7 m, 6 m, Full frame, 30 µm, 6.25 mm, 1.072 m",
      "50 mm, f/8, 3.5 m, 3.5 m, 0.7 m, 6 m, Full frame, 30 µm, 6.25 mm, 2.484 m",
      "50 mm, f/16, 1.8 m, 1.8 m, 0.7 m, 6 m, Full frame, 30 µm, 3.125 mm, 1.26 m",
    ]
  }
}

fn check_ledger(tab: BrowserTab, a: [Str], b: [Str]) {
  var rows = List<Text>(), held = List<Text>()
  for i, heading in headings {
    if a[i] == b[i] { held.push("{heading}: {a[i]}") } else { rows.push("{heading} {a[i]} {b[i]}") }
  }

  expect tab.texts(css(".ledger thead tr")) == ["What differs A B"]
  expect tab.texts(css(".ledger tbody tr")) == rows
  expect tab.texts(css(".constants li")) == held
}

// Checks that a picture is painted and labeled with the settings that are listed for it.
fn check_picture(tab: BrowserTab, print: Str, listed: [Str]) {
  [millimeters, f_number, subject, focus, flower_gap, tree_gap] =
    listed[..6].map(text => figure(text)) else panic("a setting is missing")
  (focal_length, limit) = (millimeters / 1000.0, figure(listed[7]))
  units_a_millimeter = 600.0 / (if listed[6] == "Half size" { 18.0 } else { 36.0 })
  sensor_distance = 1.0 / (1.0 / focal_length - 1.0 / focus)
  description = tab.name_of(css("{print} .photo"))
  caption = tab.texts(css("{print} .sharp-things"))[0]
  for (name, phrase, distance) in [
    ("flower", "the hollyhock", subject - flower_gap),
    ("subject", "Mabel", subject),
    ("tree", "the tree", subject + tree_gap),
  ] {
    layer = "{print} .layer-{name}"
    scale = numbers(tab, "{layer} .paint", "transform")[0]
    expect scale.is_near(sensor_distance / distance * units_a_millimeter, 1e-6)

    circle = blur_circle(focal_length, f_number, focus, distance)
    softness = number(tab, "{layer} filter:first-child > *", "stdDeviation")
    expect softness.is_near(circle / 1000.0 * units_a_millimeter / 4.0, 1e-6)

    is_sharp = circle <= limit
    expect description.contains("{phrase} is sharp") == is_sharp
    expect (caption.contains(phrase) or caption.contains("all three")) == is_sharp
  }

  // Each end of the green zone is sharp, and a millimeter beyond it isn't.
  ends = caption.words().list().filter_map(word => word.to_float())
  (near, far) = (ends[0], if caption.contains("to the horizon") { F64.infinity() } else { ends[1] })
  for (inside, outside) in [(near, near - 0.001), (far, far + 0.001)] {
    expect blur_circle(focal_length, f_number, focus, inside) <= limit
    if outside.is_finite() {
      expect blur_circle(focal_length, f_number, focus, outside) > limit
    }
  }

  expect number(tab, "{print} .band", "x").is_near(max(0.0, 384.0 - 30.0 * far), 1e-6)
  expect number(tab, "{print} .band", "width").is_near(min(384.0, 30.0 * far) - 30.0 * near, 1e-6)
}

test "every pair lists all ten settings of both pictures, and is painted with them" {
  set_time_limit(120s)
  saying = Saying.all[each(0..Saying.all.size)]
  tab = open_tab("/")
  say(tab, saying, "True")
  lines = pictures(saying)
  expect tab.count(css("[role=tab]")) == lines.size / 2
  for index in 0..lines.size / 2 {
    tab.click(css("[role=tab]:nth-child({index + 1})"))
    a = lines[2 * index].split_text(", ").list()
    b = lines[2 * index + 1].split_text(", ").list()
    expect tab.texts(css(".pair .letter")) == ["A", "B"]
    check_ledger(tab, a, b)
    check_picture(tab, ".pair figure:nth-child(1)", a)
    check_picture(tab, ".pair figure:nth-child(2)", b)
  }
}
