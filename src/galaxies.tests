import ./plain
import ./samples { bodies_of, packed, scatter, view }

test "bodies are sorted by their homes" (labels: List<i32>, repeats: u8) {
  values = List.filled(repeats % 16, labels).flatten()
  stars = scatter(:ball, values.size, 1)
  numbers = packed(stars)
  var bodies = bodies_of(stars), expected = bodies_of(stars)
  sort_by_home(view(numbers), Homes { values, stride: 1 }, edit bodies)
  expect bodies.map(body => values[body.star]) == values.sorted()

  plain.sort_by_home(values, edit expected)
  expect bodies == expected
}
