// How much of its galaxy's mass a group has, which decides how far the search for a core goes.

// Nothing can outweigh a group that has over this share of the mass.
pub const most_share = 0.5

// The main part of a galaxy that's mostly whole has over this share.
const main_part_share = 0.25

pub type Portion = most | main_part | minor

pub fn Portion.of(mass: F64, total: F64) -> Portion {
  if mass > most_share * total {
    :most
  } else if mass > main_part_share * total {
    :main_part
  } else {
    :minor
  }
}

pub fn is_most(mass: F64, total: F64) -> Bool { Portion.of(mass, total) is :most }

expect [0.0, 2.0, 2.1, 4.0, 4.1].map(mass => Portion.of(mass, 8.0))
  == [:minor, :minor, :main_part, :main_part, :most]
