import random
import ./samples { bodies_of, packed, scatter, view }
import ./vector { zero }

test "the bodies end up as they would after each pass in turn" (count: u8, passes: u8, seed: Int) {
  stars = scatter(:ball, count, seed)
  numbers = packed(stars)
  var rng = random.new(seed)

  // The pass that drops each star. Those that come after the last are kept.
  (last, share) = (Int(passes % 6), rng.float())
  fates = stars.map(_ => if rng.chance(1.2 * share) { rng.below(last + 1) } else { last })

  var expected = bodies_of(stars), held = stars.size
  for pass in 0..last {
    var kept = 0
    for at in 0..held {
      if fates[expected[at].star] == pass { continue }
      expected.swap(kept, at)
      kept += 1
    }

    held = kept
  }

  var bodies = bodies_of(stars)
  var pulls = fates.map(fate => {
    if fate < last { dropped(fate) } else { Pull { acceleration: zero, potential: -1.0 } }
  })

  expect remove_dropped(view(numbers), edit bodies, edit pulls) == held
  expect bodies == expected
}
