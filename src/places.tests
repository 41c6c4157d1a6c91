fn at(latitude: Latitude, longitude: Longitude) -> Position { Position { latitude, longitude } }

test "distances match known ones" {
  expect at(0.0, 0.0).meters_to(at(1.0, 0.0)) == 111_195
  expect at(51.5074, -0.1278).meters_to(at(48.8566, 2.3522)) / 1000 == 343  // London to Paris
  expect at(0.0, 179.5).meters_to(at(0.0, -179.5)) == 111_195
  expect at(90.0, 10.0).meters_to(at(90.0, -170.0)) == 0
  expect at(30.0, 20.0).meters_to(at(-30.0, -160.0)) == 20_015_114
}

test "a distance is the same both ways" (a: Position, b: Position) {
  expect a.meters_to(b) == b.meters_to(a) and a.meters_to(a) == 0
}
