fn half(node: Int) -> Int? {
  if node > 1 { node / 2 } else { none }
}

expect route_to(1, half) == [1]
expect route_to(11, half) == [1, 2, 5, 11]

test "a route can be as deep as the tree" {
  route = route_to(100_000, node => if node > 0 { node - 1 } else { none })
  expect route.size == 100_001 and route[0] == 0
}

test "a circle of any size is found, however far from the target" {
  tail = each(0..12)
  circle = each(1..12)
  var steps = 0
  expect route_to(0, node => {
    steps += 1
    if node + 1 < tail + circle { node + 1 } else { tail }
  }) fails Cycle {}

  expect steps <= 2 * (tail + circle)
}

test "a long or distant circle is found before the walk is twice its length" {
  tail = each(0, 1, 257, 4_099, 100_003)
  circle = each(1, 2, 257, 4_099, 100_003)
  var steps = 0
  expect route_to(0, node => {
    steps += 1
    if steps > 2 * (tail + circle) { panic("the walk has missed the circle") }
    if node + 1 < tail + circle { node + 1 } else { tail }
  }) fails Cycle {}
}
