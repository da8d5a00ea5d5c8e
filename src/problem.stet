// Why a call was refused. Its outputs are then as they were before the call.
pub type Problem =
  // A setting is outside its range, or isn't finite, or a nucleus isn't one of its galaxy's stars.
  | bad_settings
  // The count or a stride is negative, or an input or output is too short for the count, or there
  // are some nuclei but too few.
  | bad_layout
  // This star has a negative mass, or a number that isn't finite.
  | bad_star(Int)
  // This star's home galaxy isn't an index into the remnants, or into a census's fates.
  | unknown_galaxy(Int)
  // A scratch array is too small.
  | out_of_scratch
  // An answer for this star isn't finite. Either it shares its position with another star and the
  // softening is 0, or the numbers are too large for a double.
  | infinite_result(Int)

// Says what went wrong, without the star's index. The text is a constant, with no zero after it.
export fn Problem.message(self) -> Str {
  match self {
    :bad_settings => "a setting is outside its range"
    :bad_layout => "the count or a stride is negative, or an array is too short"
    :bad_star(_) => "a star has a negative mass, or a number that isn't finite"
    :unknown_galaxy(_) => "a star's home galaxy isn't an index into the remnants"
    :out_of_scratch => "the scratch space ran out"
    :infinite_result(_) => "two stars meet with no softening, or a result is too large for a double"
  }
}
