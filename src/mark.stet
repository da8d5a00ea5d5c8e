// Whether a body belongs in its galaxy, as settling finds it.

// A pull has room for just one number beside its running momentum. That's 0 for a member, and above
// 0 for an outsider.
pub data Mark { code: F64 }

pub const member = Mark { code: 0.0 }
pub const outsider = Mark { code: 1.0 }

// An outsider that leaves with a clump of this mass. A clump with none takes no star with it.
pub fn Mark.leaving_with(clump_mass: F64) -> Mark { Mark { code: clump_mass } }

pub fn Mark.is_outsider(self) -> Bool { @code > member.code }

// Of two marks that are each a member's or from `leaving_with`, whether this one takes more mass.
pub fn Mark.is_heavier_than(self, other: Mark) -> Bool { @code > other.code }
