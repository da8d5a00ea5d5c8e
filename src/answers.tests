import random
import ./vector { zero }

test "each star is written its own body's answers, however the threads share them" {
  count = each(0, 1, stars_per_task + 1, writers * stars_per_task + 3)
  var stars = List.filled_by(count, star => star), rng = random.new(1)
  rng.shuffle(edit stars)
  bodies = stars.map(star => Body { position: Vector(2.0 * F64(star), 0.0, 0.0), mass: 1.0, star })
  pulls =
    stars.map(star => Pull { acceleration: Vector(1.0, F64(star), 0.0), potential: -F64(star) })

  var accelerations = List.filled(count, zero)
  var energies = List.filled(count, Energy { kinetic: -1.0, potential: 1.0 })
  write(bodies, pulls, edit accelerations, edit energies)
  for star in 0..count {
    expect accelerations[star] == Vector(1.0, F64(star), 0.0)
    expect energies[star] == Energy { kinetic: F64(2 * star * star), potential: -F64(star) }
  }
}
