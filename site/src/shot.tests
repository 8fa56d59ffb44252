expect Thing.all.map(thing => portrait(100, 20, 3000).label(thing))
  == ["blurred", "sharp", "blurred"]

expect Thing.all.all(thing => portrait(35, 110, 3000).is_sharp(thing))
expect portrait(100, 20, 3000).field_width(:subject).is_near(36.0 * 29.0, 1e-9)

test "walking in parts the hollyhock from Mabel" {
  expect portrait(100, 20, 6000).overlaps(:flower, :subject)
  expect not portrait(100, 20, 1500).overlaps(:flower, :subject)
}
