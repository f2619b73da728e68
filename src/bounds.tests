test "the ceiling is the distance between the farthest corners" {
  from = [Point { x: 0.0, y: 9.0 }, Point { x: 1.0, y: 6.0 }]
  to = [Point { x: 3.0, y: 5.0 }, Point { x: -1.0, y: 7.0 }]
  expect squared_distance_ceiling(from, to) == 25.0 and squared_distance_ceiling(to, from) == 25.0
  expect squared_distance_ceiling(from, []) == 0.0 and squared_distance_ceiling([], to) == 0.0
}
