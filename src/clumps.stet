// Finds whether a star is part of a clump that's leaving its galaxy.
//
// A clump's own gravity holds its stars in any frame, so stripping can't tell that it has left.
// Here the stars within each distance of a star are tried as one mass.

import ./body { Body }
import ./center { Center }
import ./energy { kinetic_energy }
import ./flight { Flight, depth_to_escape, keep_together, move_together, widest_together }
import ./guess { is_sampled }
import ./lost { clear_share }
import ./parts { any_part, part_size_for }
import ./settings { Settings }
import ./shells { Crowd, Sum, edge_of, shell_count }
import ./stars { Stars }
import ./vector { Vector }

// A star goes with a clump whose potential there is this many times the rest's, however it moves.
const tight_grip = 10.0

// A clump has at most about half of the mass. A heavier ball is the galaxy, and it can seem to be
// leaving if its edge cuts through a clump that it holds.
const max_share = 0.6

// The shells reach this many times as far as a star is from most of its galaxy.
const reach = 16.0

// The stars of a galaxy that hold each other, and the others. `center` and `spread` are those of
// the first.
pub data Galaxy { held: Crowd, dropped: Crowd, center: Center, spread: F64 }

pub spec fn Galaxy.is_of(self, stars: Stars) -> Bool {
  stars.has_all(@held.bodies) and stars.has_all(@dropped.bodies)
}

// The held stars within `radius` of a star, which weigh `mass`.
pub data Clump { radius: F64, mass: F64 }

// What one star sees of its galaxy. The last shell but one ends at `radius`.
data Surroundings {
  place: Vector,
  held: [Sum; shell_count],
  dropped: [Sum; shell_count],
  radius: F64,
}

pub fn Galaxy.has_leaving_clump(self, stars: Stars, settings: Settings) -> Bool {
  proved require @is_of(stars)

  count = @held.bodies.size
  size = part_size_for(count)
  any_part(count.ceil_div(size), part => {
    @has_leaver_among(stars, settings, part * size, min(part * size + size, count))
  })
}

// This asks only a few stars. A light clump that's leaving has some that the galaxy wouldn't hold
// as one mass. A heavy one drags the center along with it, but then a sample has some of its stars.
fn Galaxy.has_leaver_among(self, stars: Stars, settings: Settings, first: Size, end: Size) -> Bool {
  proved require @is_of(stars) and end <= @held.bodies.size

  var last: Surroundings? = none
  for at in first..end {
    stars.prefetch_velocity(@held.bodies, at)
    body = @held.bodies[at]
    if not is_sampled(body, @center.mass) {
      if @center.would_hold(stars, settings, body) { continue }

      // Any clump that this star needs would take in the last one too, and that one isn't leaving.
      kinetic = kinetic_energy(stars.velocities.at(body.star).minus(@center.velocity))
      if last is some(near) and kinetic < near.depth_from_beyond(body.position) { continue }
    }

    near = @around(stars, settings, body, at, none)
    if near.leaving_clump(settings) is some(clump) and clump.mass < max_share * @center.mass {
      return true
    }

    last = near
  }

  false
}

// The clump that takes this held star out of its galaxy, if one does.
pub fn Galaxy.leaving_clump(self, stars: Stars, settings: Settings, at: Int) -> Clump? {
  proved require @is_of(stars) and 0 <= at < @held.bodies.size

  @around(stars, settings, @held.bodies[at], at, none).leaving_clump(settings)
}

// Whether this dropped star would be held, if it came back with the dropped stars around it that it
// keeps together with.
pub fn Galaxy.would_hold(self, stars: Stars, settings: Settings, at: Int) -> Bool {
  proved require @is_of(stars) and 0 <= at < @dropped.bodies.size

  var near = @around(stars, settings, @dropped.bodies[at], none, at)
  kinetic = kinetic_energy(Sum.of(near.held).velocity())
  if kinetic > Sum.of(near.held).depth + Sum.of(near.dropped).depth { return false }

  for k in 0..widest_together(near.dropped) {
    (near.held[k], near.dropped[k]) = (near.held[k].plus(near.dropped[k]), Sum {})
  }

  kinetic <= Sum.of(near.held).depth and near.leaving_clump(settings) is none
}

fn Galaxy.around(
  self,
  stars: Stars,
  settings: Settings,
  body: Body,
  held_at: Int?,
  dropped_at: Int?,
) -> Surroundings {
  proved require @is_of(stars) and stars.has(body)

  radius = reach * (body.position.minus(@center.position).length_squared() + @spread).sqrt()
  Surroundings {
    place: body.position,
    held: @held.shells(stars, settings, body, held_at, radius),
    dropped: @dropped.shells(stars, settings, body, dropped_at, radius),
    radius,
  }
}

// The depth of the held stars that are at least twice as far away as this place is.
fn Surroundings.depth_from_beyond(self, place: Vector) -> F64 {
  distance = place.minus(@place).length()
  var depth = 0.0, edge = @radius
  for k in reverse 2..shell_count {
    if edge < 2.0 * distance { break }
    (depth, edge) = (depth + @held[k].depth, edge / 2.0)
  }

  depth
}

// The widest clump around the star that's leaving, unless the star stays behind.
fn Surroundings.leaving_clump(self, settings: Settings) -> Clump? {
  var rest = Sum {}
  for end in reverse 2..shell_count {
    rest = rest.plus(@held[end])
    if @held[end - 1].mass + @dropped[end - 1].mass == 0.0 or rest.mass == 0.0 { continue }

    ball = @ball(end, rest)
    if not ball.is_clump(settings) { continue }

    match ball.course(settings) {
      :leaves_with_star => return ball.as_clump()
      :leaves_without_star | :held_far_out => return none
      :held_inside | :cut_off => continue
    }
  }

  none
}

// The stars of shells[..end], which are tried as one mass. `rest` is the held stars beyond them.
data Ball {
  shells: [Sum; shell_count],
  end: BallSize,
  radius: F64,
  sum: Sum,
  // How much of its mass is in held stars.
  held_mass: F64,
  rest: Sum,
  // Whether it's the lighter, and is well clear of the rest's center.
  is_apart: Bool,
}

type BallSize = Int where 2 <= it < shell_count

fn Surroundings.ball(self, end: BallSize, rest: Sum) -> Ball {
  (held, radius) = (Sum.of(@held[..end]), edge_of(end - 1, @radius))
  is_apart = held.mass <= rest.mass and 2.0 * radius < rest.position().length()

  // Stripping may have taken a far clump's faster stars, and the others would then seem slow
  // enough. Inside a galaxy, the dropped stars are its own debris.
  var shells = copy @held
  if is_apart and move_together(held, Sum.of(@dropped[..end])) {
    for k in 0..end { shells[k] = shells[k].plus(@dropped[k]) }
  }

  sum = Sum.of(shells[..end])
  Ball { shells, end, radius, sum, held_mass: held.mass, rest, is_apart }
}

// A clump pulls on its star harder than the rest do, and keeps together. It's also much nearer, or
// their potential at the star wouldn't stand for the one that the clump feels.
fn Ball.is_clump(self, settings: Settings) -> Bool {
  @sum.depth > @rest.depth
    and 2.0 * @sum.position().length() * @rest.depth < settings.gravitational_constant * @rest.mass
    and keep_together(@shells[..@end])
}

// What a clump is doing.
type Course =
  | leaves_with_star
  // The star is one of the galaxy's own, and is only in the clump's way.
  | leaves_without_star
  // It keeps its parts, though their orbits in it may make them faster.
  | held_far_out
  // It's among the rest, and a smaller clump in it may still be leaving.
  | held_inside
  // It's half of a binary or an arc of a ring, which is fast but isn't leaving. A part of it may
  // be.
  | cut_off

fn Ball.course(self, settings: Settings) -> Course {
  depth = depth_to_escape(@sum, @rest, settings)
  if not Flight.between(@sum, @rest, depth).is_leaving() {
    if @is_apart { :held_far_out } else { :held_inside }
  } else if @is_cut_off(depth) {
    :cut_off
  } else if @leaves_star_behind() {
    :leaves_without_star
  } else {
    :leaves_with_star
  }
}

// Whether what it was cut from is in the next shell, on the same side as its own last, and together
// they're too slow to leave from this depth.
fn Ball.is_cut_off(self, depth: F64) -> Bool {
  (last, next) = (@shells[@end - 1], @shells[@end])
  together = Flight.from_center(@sum.plus(next).velocity(), @sum, @rest, depth)
  last.position().dot(next.position()) > 0.0 and together.is_finite() and not together.is_leaving()
}

// Whether the rest clearly hold the star, and the clump doesn't grip it tightly.
fn Ball.leaves_star_behind(self) -> Bool {
  kinetic_energy(@rest.velocity()) < clear_share * @rest.depth
    and @sum.depth < tight_grip * @rest.depth
}

fn Ball.as_clump(self) -> Clump {
  // A cube is in the shell of its center of mass, so its stars may be up to twice as far out.
  is_alone = @shells[@end].mass == 0.0
  Clump { radius: if is_alone { 2.0 * @radius } else { @radius }, mass: @held_mass }
}
