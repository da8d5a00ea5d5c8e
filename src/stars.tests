import ./samples { Star, packed, view }

test "a stride picks each star's number, and 0 repeats the first" {
  values = [1, 2, 3, 4, 5]
  expect Strided<Int> { values, stride: 2 }.at(2) == 5
  expect Strided<Int> { values, stride: 0 }.at(99) == 1
}

fn covers(size: Size, stride: Int, count: Int) -> Bool {
  values = List.filled(size, 0)
  Strided<Int> { values, stride }.covers(count)
}

test covers {
  5, 2, 3       => true
  4, 2, 3       => false
  1, 0, 1000    => true
  0, 0, 1       => false
  0, 0, 0       => true
  5, -1, 2      => false
  5, 1, -1      => false
  5, 1 << 62, 5 => false
}

const sun = Star { position: Vector(1.0, 2.0, 3.0), velocity: Vector(4.0, 5.0, 6.0), mass: 7.0 }

test "stars are read from an array of structs" {
  numbers = packed([Star { position: Vector(0.0, 0.0, 0.0), mass: 0.0 }, sun])
  stars = view(numbers)
  expect stars.validate() succeeds
  expect stars.positions.at(1) == sun.position
  expect stars.velocities.at(1) == sun.velocity
  expect stars.masses.at(1) == sun.mass
  expect Stars { ..stars, count: 3 }.validate() fails :bad_layout
}

test "a number that isn't finite is refused in any field" {
  var numbers = packed([sun, sun])
  numbers[each(7..14)] = each(F64.nan(), F64.infinity(), -F64.infinity())
  expect view(numbers).validate() fails :bad_star(1)
}

test "a negative mass is refused" {
  numbers = packed([Star { ..sun, mass: -1.0 }])
  expect view(numbers).validate() fails :bad_star(0)
}

test "among many stars, the first bad one is named" {
  var stars = List.filled(3 * stars_per_task + 1, sun)
  bad = each(0, stars_per_task - 1, stars_per_task, 3 * stars_per_task)
  (stars[bad].mass, stars[3 * stars_per_task].mass) = (-1.0, -1.0)
  numbers = packed(stars)
  expect view(numbers).validate() fails :bad_star(named) and named == bad
}
