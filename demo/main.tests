test "only Antarctica, Australia, Africa and the Americas show from below the south pole" {
  svg = draw(Place { longitude: 0.0, latitude: -90.0 }).text()
  expect svg.count("#e9dcae") == 4
}
