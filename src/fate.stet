// What a census says of each galaxy and each star.

import ./vector { Vector, zero }

// A fate's status is one of these. They aren't a variant, since a call would then abort on an
// output that C hadn't initialized.
export const dissolved = 0
export const survives = 1
export const merged = 2

// It stands in place of a galaxy's number.
export const no_galaxy = -1

// It stands in place of a star's index.
export const no_star = -1

// What has become of a galaxy.
pub data Fate {
  // It's `dissolved`, `survives` or `merged`.
  status: Int = dissolved,
  // The survivor's number if it has merged, or else `no_galaxy`.
  merged_into: Int = no_galaxy,
  // The index of the star at its center if it survives, or else `no_star`.
  center_star: Int = no_star,
  // The rest are 0 unless it survives. The radius and the velocity are its remnant's.
  center: Vector = zero,
  radius: F64 = 0.0,
  velocity: Vector = zero,
  held: Totals = Totals {},
}

pub fn Fate.is_finite(self) -> Bool {
  @center.is_finite() and @radius.is_finite() and @velocity.is_finite() and @held.is_finite()
}

pub spec fn Fate.is_survivors(self) -> Bool {
  @status == survives and @merged_into == no_galaxy and @is_finite()
}

pub spec fn Fate.is_merger(self) -> Bool {
  identical(self, Fate { status: merged, merged_into: @merged_into })
}

// The stars that a galaxy holds: their number, their mass, and how much of that has another home.
pub data Totals { star_count: Int = 0, mass: F64 = 0.0, foreign_mass: F64 = 0.0 }

pub fn Totals.is_finite(self) -> Bool { @mass.is_finite() and @foreign_mass.is_finite() }

// Who holds a star.
pub data Membership {
  // A survivor's number, or `no_galaxy` if the star is free.
  holder: Int,
  // Its energy per unit mass, toward its holder. A free star's is its lowest toward any survivor,
  // or 0 if there are none.
  energy: F64,
}
