import ./samples { bodies_of, scatter }

test "bodies are sorted by their homes" (labels: List<i32>, repeats: u8) {
  values = List.filled(repeats % 16, labels).flatten()
  var bodies = bodies_of(scatter(:ball, values.size, 1))
  sort_by_home(Homes { values, stride: 1 }, edit bodies)
  expect bodies.map(body => values[body.star]) == values.sorted()
}
