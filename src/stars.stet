// Reads the simulator's stars where they lie, whether it keeps an array of structs or an array for
// each field.

import parallel
import ./body { Body, have_distinct_stars, max_bodies, stars_of }
import ./problem { Problem }
import ./vector { Vector }

// A loop over the stars is shared among threads in runs of this many.
pub const stars_per_task = 8192

// The stars are checked in up to this many parts.
const max_parts = 16

// One number for each star. Star i's is values[i * stride], so the stride counts numbers and not
// bytes, and a stride of 0 gives every star the same number.
pub data Strided<T: Plain> { values: [T], stride: Int }

pub fn Strided.covers(self, count: Int) -> Bool {
  @stride >= 0 and (count == 0 or (count > 0 and i128(count - 1) * @stride < @values.size))
}

pub spec fn Strided.has(self, star: Int) -> Bool { 0 <= star * @stride < @values.size }

pub inline fn Strided.at(self, star: Int) -> T { @values[star * @stride] }

pub inline fn Strided.prefetch(self, star: Int) { @values.prefetch(star * @stride) }

// One vector for each star.
pub data StridedVectors { x: Strided<F64>, y: Strided<F64>, z: Strided<F64> }

pub fn StridedVectors.covers(self, count: Int) -> Bool {
  @x.covers(count) and @y.covers(count) and @z.covers(count)
}

pub inline fn StridedVectors.at(self, star: Int) -> Vector {
  Vector(@x.at(star), @y.at(star), @z.at(star))
}

inline fn StridedVectors.prefetch(self, star: Int) {
  @x.prefetch(star)
  @y.prefetch(star)
  @z.prefetch(star)
}

// The simulator's stars. One whose mass is 0 is a tracer, which feels gravity and exerts none.
pub data Stars {
  count: Int,
  positions: StridedVectors,
  velocities: StridedVectors,
  masses: Strided<F64>,
}

pub fn Stars.is_readable(self) -> Bool {
  @positions.covers(@count) and @velocities.covers(@count) and @masses.covers(@count)
}

// Each of the bodies is a true copy of a star that can be read.
pub spec fn Stars.has_all(self, bodies: [Body]) -> Bool {
  @is_readable() and @count <= max_bodies and every body in bodies { @has(body) }
}

// A body for each star, in their own order.
pub spec fn Stars.bodies(self) -> [Body] { range_list(0, @count).map(star => @body_for(star)) }

pub spec fn Stars.has(self, body: Body) -> Bool {
  0 <= body.star < @count and identical(body, @body_for(body.star))
}

pub spec fn Stars.body_for(self, star: Int) -> Body {
  opaque

  claim if 0 <= star < @count { result.star == star }

  Body {
    position: @positions.vector_for(star),
    mass: number_for(@masses, star),
    star: if 0 <= star < @count { star } else { 0 },
  }
}

// Its kinetic energy per unit mass.
pub spec fn Stars.kinetic_for(self, star: Int) -> F64 {
  @velocities.vector_for(star).length_squared() / 2.0
}

pub spec fn StridedVectors.vector_for(self, star: Int) -> Vector {
  opaque

  Vector { x: number_for(@x, star), y: number_for(@y, star), z: number_for(@z, star) }
}

spec fn number_for(numbers: Strided<F64>, star: Int) -> F64 {
  at = star * numbers.stride
  if 0 <= at < numbers.values.size { numbers.values[at] } else { 0.0 }
}

// Each body names a star that can be read, whatever its other fields hold.
pub spec fn Stars.knows_all(self, bodies: [Body]) -> Bool {
  @is_readable() and every body in bodies { 0 <= body.star < @count }
}

pub fn Stars.validate(self) fails Problem {
  claim if succeeds { @is_readable() }
  claim never (fails :out_of_scratch)

  if not @is_readable() { fail :bad_layout }

  // Each part notes its first bad star, since a parallel loop that can fail would use the heap.
  size = max(stars_per_task, @count.ceil_div(max_parts))
  var firsts = [@count; max_parts]
  parallel.each_index(@count.ceil_div(size), part => {
    first = part * size
    firsts[part] = @first_bad(first, first + min(size, @count - first)) else @count
  })

  for star in firsts {
    if star < @count { fail :bad_star(star) }
  }
}

fn Stars.first_bad(self, first: Int, end: Int) -> Int? {
  proved require @is_readable() and 0 <= first and end <= @count

  for star in first..end {
    is_valid = @positions.at(star).is_finite()
      and @velocities.at(star).is_finite()
      and 0.0 <= @masses.at(star) <= F64.max_value()
    if not is_valid { return star }
  }

  none
}

pub inline fn Stars.body(self, star: Int) -> Body {
  require 0 <= star < @count
  proved require @is_readable()
  claim identical(result, @body_for(star))

  Body { position: @positions.at(star), mass: @masses.at(star), star }
}

// In a loop over sorted bodies, whose stars are all over memory, starts to load a later one's
// velocity.
pub inline fn Stars.prefetch_velocity(self, bodies: [Body], at: Size) {
  later = bodies.get(at + 16) else return
  @velocities.prefetch(later.star)
}

// The same, for what `body` reads.
pub inline fn Stars.prefetch_body(self, bodies: [Body], at: Size) {
  later = bodies.get(at + 16) else return
  @positions.prefetch(later.star)
  @masses.prefetch(later.star)
}

pub proof fn has_each_once(stars: Stars, bodies: [Body]) {
  require stars.is_readable(), stars.count <= max_bodies, is_permutation(bodies, stars.bodies())
  claim stars.has_all(bodies) and have_distinct_stars(bodies) and bodies.size == stars.count
  claim every star in 0..stars.count { bodies.any(body => body.star == star) }
}

// True copies of the same stars are the same bodies.
pub proof fn are_restored(stars: Stars, bodies: [Body], before: [Body]) {
  require stars.has_all(bodies), stars.has_all(before)
  require is_permutation(stars_of(bodies), stars_of(before))
  claim is_permutation(bodies, before)

  permutation_map(stars_of(bodies), stars_of(before), star => stars.body_for(star))
  prove identical(stars_of(bodies).map(star => stars.body_for(star)), bodies)
  prove identical(stars_of(before).map(star => stars.body_for(star)), before)
}

pub proof fn are_still_known(stars: Stars, bodies: [Body], before: [Body]) {
  require stars.knows_all(before), is_permutation(stars_of(bodies), stars_of(before))
  claim stars.knows_all(bodies)
}
