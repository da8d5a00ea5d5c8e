// Shares some bodies among threads, in parts whose number doesn't depend on the number of cores.

import parallel

// What's found for each part is kept on the stack, so their number is limited.
pub const max_parts = 64
pub const min_part_size = 1024

// The size of each part but the last, which may be short. It's a multiple of `step`, if
// `min_part_size` is.
pub inline fn part_size_for(count: Size, step: Size = 1) -> Int {
  max(min_part_size, count.ceil_div(max_parts).round_up(step))
}

// Asks all of the parts at once, by their numbers.
pub inline fn any_part(part_count: Int, has_one: pure fn(Int) -> Bool) -> Bool {
  proved require part_count <= max_parts

  var answers = [false; max_parts]
  parallel.each_index(part_count, part => { answers[part] = has_one(part) })
  answers.has(true)
}
