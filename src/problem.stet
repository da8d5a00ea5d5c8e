// Why a call was refused. Its outputs are then as they were before the call.
pub type Problem =
  // A setting is outside its range, or isn't finite.
  | bad_settings
  // The count or a stride is negative, or an input or output is too short for the count.
  | bad_layout
  // This star has a negative mass, or a number that isn't finite.
  | bad_star(Int)
  // A scratch array is too small.
  | out_of_scratch
