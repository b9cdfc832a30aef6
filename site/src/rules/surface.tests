test "a panel takes three coats, and its neighbors get none" {
  var surface = Surface.dull(3)
  expect List.filled_by(4, _ => surface.polish(1)) == [true, true, true, false]
  expect surface.coats == [0, 3, 0]
}

test "the friction changes just at a panel's edges" {
  var surface = Surface.dull(3)
  _ = surface.polish(1)
  expect [1499, 1500, 2999, 3000].map(place => surface.friction_at(place)) == [180, 125, 125, 180]
}
