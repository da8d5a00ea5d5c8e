// Finds whether a star is part of a clump that's leaving its galaxy.
//
// A clump's own gravity holds its stars in any frame, so stripping can't tell that it has left.
// Here the stars within each distance of a star are tried as one mass.

import parallel
import ./body { Body }
import ./center { Center }
import ./energy { kinetic_energy }
import ./guess { is_sampled }
import ./lost { clear_share }
import ./settings { Settings }
import ./shells { Crowd, Sum, edge_of, shell_count }
import ./stars { Stars }
import ./vector { Vector }

// A clump is leaving if it moves at over this many times its escape speed.
const leaving_pace = 1.2

// Half of the rest's mass is within 1.1 times a far clump's distance. So taking them as one mass
// overstates their potential by at most this factor.
const max_overstatement = 2.2

// A star goes with a clump whose potential there is this many times the rest's, however it moves.
const tight_grip = 10.0

// A clump has at most about half of the mass. A heavier ball is the galaxy, and it can seem to be
// leaving if its edge cuts through a clump that it holds.
const max_share = 0.6

// The shells reach this many times as far as a star is from most of its galaxy.
const reach = 16.0

// The held bodies are shared among threads in parts.
const max_parts = 64
const min_part_size = 1024

// The stars of a galaxy that hold each other, and the others. `center` and `spread` are those of
// the first.
pub data Galaxy { held: Crowd, dropped: Crowd, center: Center, spread: F64 }

pub spec fn Galaxy.is_of(self, stars: Stars) -> Bool {
  stars.has_all(@held.bodies) and stars.has_all(@dropped.bodies)
}

// The held stars within `radius` of a star, which weigh `mass`.
pub data Clump { radius: F64, mass: F64 }

// What one star sees of its galaxy. The last shell but one ends at `radius`.
data Surroundings {
  place: Vector,
  held: [Sum; shell_count],
  dropped: [Sum; shell_count],
  radius: F64,
}

pub fn Galaxy.has_leaving_clump(self, stars: Stars, settings: Settings) -> Bool {
  proved require @is_of(stars)

  bodies = @held.bodies
  size = max(min_part_size, bodies.size.ceil_div(max_parts))
  var has_one = [false; max_parts]
  parallel.each_index(bodies.size.ceil_div(size), part => {
    has_one[part] =
      @has_leaver_among(stars, settings, part * size, min(part * size + size, bodies.size))
  })

  has_one.has(true)
}

// This asks only a few stars. A light clump that's leaving has some that the galaxy wouldn't hold
// as one mass. A heavy one drags the center along with it, but then a sample has some of its stars.
fn Galaxy.has_leaver_among(self, stars: Stars, settings: Settings, first: Size, end: Size) -> Bool {
  proved require @is_of(stars) and end <= @held.bodies.size

  var last: Surroundings? = none
  for at in first..end {
    stars.prefetch_velocity(@held.bodies, at)
    body = @held.bodies[at]
    if not is_sampled(body, @center.mass) {
      if @center.would_hold(stars, settings, body) { continue }

      // Any clump that this star needs would take in the last one too, and that one isn't leaving.
      kinetic = kinetic_energy(stars.velocities.at(body.star).minus(@center.velocity))
      if last is some(near) and kinetic < near.depth_from_beyond(body.position) { continue }
    }

    near = @around(stars, settings, body, at, none)
    if near.leaving_clump(settings) is some(clump) and clump.mass < max_share * @center.mass {
      return true
    }

    last = near
  }

  false
}

// The clump that takes this held star out of its galaxy, if one does.
pub fn Galaxy.leaving_clump(self, stars: Stars, settings: Settings, at: Int) -> Clump? {
  proved require @is_of(stars) and 0 <= at < @held.bodies.size

  @around(stars, settings, @held.bodies[at], at, none).leaving_clump(settings)
}

// Whether this dropped star would be held, if it came back with the dropped stars around it that it
// keeps together with.
pub fn Galaxy.would_hold(self, stars: Stars, settings: Settings, at: Int) -> Bool {
  proved require @is_of(stars) and 0 <= at < @dropped.bodies.size

  var near = @around(stars, settings, @dropped.bodies[at], none, at)
  kinetic = kinetic_energy(Sum.of(near.held).velocity())
  if kinetic > Sum.of(near.held).depth + Sum.of(near.dropped).depth { return false }

  for k in 0..widest_together(near.dropped) {
    (near.held[k], near.dropped[k]) = (near.held[k].plus(near.dropped[k]), Sum {})
  }

  kinetic <= Sum.of(near.held).depth and near.leaving_clump(settings) is none
}

fn Galaxy.around(
  self,
  stars: Stars,
  settings: Settings,
  body: Body,
  held_at: Int?,
  dropped_at: Int?,
) -> Surroundings {
  proved require @is_of(stars) and stars.has(body)

  radius = reach * (body.position.minus(@center.position).length_squared() + @spread).sqrt()
  Surroundings {
    place: body.position,
    held: @held.shells(stars, settings, body, held_at, radius),
    dropped: @dropped.shells(stars, settings, body, dropped_at, radius),
    radius,
  }
}

// The depth of the held stars that are at least twice as far away as this place is.
fn Surroundings.depth_from_beyond(self, place: Vector) -> F64 {
  distance = place.minus(@place).length()
  var depth = 0.0, edge = @radius
  for k in reverse 2..shell_count {
    if edge < 2.0 * distance { break }
    (depth, edge) = (depth + @held[k].depth, edge / 2.0)
  }

  depth
}

// The widest clump around the star that's leaving, unless the star stays behind.
fn Surroundings.leaving_clump(self, settings: Settings) -> Clump? {
  var rest = Sum {}
  for end in reverse 2..shell_count {
    rest = rest.plus(@held[end])
    if @held[end - 1].mass + @dropped[end - 1].mass == 0.0 or rest.mass == 0.0 { continue }

    // Stripping may have taken a far clump's faster stars, and the others would then seem slow
    // enough. Inside a galaxy, the dropped stars are its own debris.
    (held, radius) = (Sum.of(@held[..end]), edge_of(end - 1, @radius))
    is_apart = held.mass <= rest.mass and 2.0 * radius < rest.position().length()
    var shells = copy @held
    if is_apart and move_together(held, Sum.of(@dropped[..end])) {
      for k in 0..end { shells[k] = shells[k].plus(@dropped[k]) }
    }

    ball = Sum.of(shells[..end])
    if not (is_clump(ball, rest, settings) and keep_together(shells[..end])) { continue }

    host = Sum { ..rest, depth: depth_to_escape(ball, rest, settings) }
    if is_leaving(ball, host) {
      if is_cut_off(ball, shells[end - 1], shells[end], host) { continue }
      if stays_behind(ball, rest) { return none }

      // A cube is in the shell of its center of mass, so its stars may be up to twice as far out.
      is_alone = @held[end].mass == 0.0
      return Clump { radius: if is_alone { 2.0 * radius } else { radius }, mass: held.mass }
    }

    // A far clump that's held keeps its parts, though their orbits in it may make them faster.
    if is_apart { return none }
  }

  none
}

// A clump pulls on its star harder than the rest do. It's also much nearer, or their potential at
// the star wouldn't stand for the one that the clump feels.
fn is_clump(ball: Sum, rest: Sum, settings: Settings) -> Bool {
  ball.depth > rest.depth
    and 2.0 * ball.position().length() * rest.depth < settings.gravitational_constant * rest.mass
}

// The rest count as one mass if that holds a clump better, except in their midst.
fn depth_to_escape(clump: Sum, rest: Sum, settings: Settings) -> F64 {
  distance = clump.position().minus(rest.position()).length()
  as_one_mass = settings.gravitational_constant * rest.mass / distance
  if rest.depth < as_one_mass <= max_overstatement * rest.depth { as_one_mass } else { rest.depth }
}

// Half of a binary or an arc of a ring is fast, but isn't leaving. What it was cut from is then in
// the `next` shell, on the same side as the ball's `last`, and together they're too slow.
fn is_cut_off(ball: Sum, last: Sum, next: Sum, rest: Sum) -> Bool {
  whole = ball.plus(rest)

  // This is the test of `is_leaving`, as it's seen from the center of mass of them all.
  kinetic = kinetic_energy(ball.plus(next).velocity().minus(whole.velocity()))
  last.position().dot(next.position()) > 0.0
    and kinetic <= leaving_pace * leaving_pace * rest.depth * (rest.mass / whole.mass)
}

// The galaxy's own stars may be in a clump's way.
fn stays_behind(clump: Sum, rest: Sum) -> Bool {
  kinetic_energy(rest.velocity()) < clear_share * rest.depth
    and clump.depth < tight_grip * rest.depth
}

// How many shells the widest ball has that keeps together.
fn widest_together(shells: [Sum; shell_count]) -> Int {
  claim 0 < result <= shell_count

  for end in reverse 2..=shell_count {
    if shells[end - 1].mass > 0.0 and keep_together(shells[..end]) { return end }
  }

  1
}

// Whether no inner part is parting from the shells around it.
fn keep_together(shells: [Sum]) -> Bool {
  for cut in 1..max(1, shells.size) {
    if shells[cut].mass > 0.0 and are_parting(Sum.of(shells[..cut]), Sum.of(shells[cut..])) {
      return false
    }
  }

  true
}

// Whether the lighter is leaving, as it's seen from their center of mass. Slower parts have to be
// judged as one clump, since each could hide the other's escape from the galaxy.
fn are_parting(inner: Sum, outer: Sum) -> Bool {
  margin = (inner.mass + outer.mass) / max(inner.mass, outer.mass)
  is_leaving(inner, Sum { ..outer, depth: margin * outer.depth })
}

// Whether they're below their escape speed, at the distance of the farther. Stars that are only
// passing through a clump would drag its mean velocity.
fn move_together(held: Sum, dropped: Sum) -> Bool {
  if held.mass == 0.0 or dropped.mass == 0.0 { return false }

  // If the star is the only one that's held, there's just the one distance.
  nearness = if held.depth == 0.0 { F64.infinity() } else { held.depth / held.mass }
  depth = (held.mass + dropped.mass) * min(nearness, dropped.depth / dropped.mass)
  kinetic_energy(held.velocity().minus(dropped.velocity())) < depth
}

// Each falls toward the other, so their escape speed depends on both masses.
fn is_leaving(inner: Sum, outer: Sum) -> Bool {
  kinetic = kinetic_energy(inner.velocity().minus(outer.velocity()))
  kinetic > leaving_pace * leaving_pace * outer.depth * (1.0 + inner.mass / outer.mass)
}
