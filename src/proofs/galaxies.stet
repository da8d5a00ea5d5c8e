// Why each galaxy's members stay together, and keep what was proved of them.

part of galaxies

spec fn are_from(bodies: [Body], home: Int, homes: Homes) -> Bool {
  every body in bodies { home_of(homes, body.star) == home }
}

spec fn are_before(bodies: [Body], home: Int, homes: Homes) -> Bool {
  every body in bodies { home_of(homes, body.star) < home }
}

proof fn keeps_members(bodies: [Body], before: [Body], held: Int, home: Int, homes: Homes) {
  require is_permutation(bodies, before), 0 <= held <= bodies.size
  require have_distinct_stars(before), are_from(before, home, homes)
  claim have_distinct_stars(bodies[..held]) and are_from(bodies[..held], home, homes)
}

proof fn adds_galaxy(kept: [Body], core: [Body], home: Int, homes: Homes) {
  require are_before(kept, home, homes), are_from(core, home, homes)
  claim every galaxy: Int {
    identical(
      members(galaxy, kept + core, homes),
      if galaxy == home { core } else { members(galaxy, kept, homes) },
    )
  } by {
    unfold members(galaxy, kept, homes)
  }
}

proof fn holds_another(
  kept: [Body],
  core: [Body],
  home: Int,
  stars: Stars,
  homes: Homes,
  settings: Settings,
) {
  require are_before(kept, home, homes), are_from(core, home, homes)
  require are_held(kept, stars, homes, settings), are_sorted(kept, homes)
  require stars.has_all(core), have_distinct_stars(core), is_held(core, stars, settings)
  claim are_held(kept + core, stars, homes, settings) and are_sorted(kept + core, homes)
}
