// The margins that keep rounding from deciding anything. Each is a share of some length. The lines
// at the end say which have to stay larger than which.

// A point or a line that's worked out to touch a circle may miss it by this much.
pub const touch_margin = 1e-12

// A spot's error and the limit on parents are widened by this, and distances that are this close
// tie. Otherwise turning a pattern could change what becomes of a spot that's exactly at a limit.
pub const limit_margin = 1e-9

// A cell's lengths and angles count as equal if they're this close.
pub const cell_margin = 1e-9

// A spot's error is widened by this much more while labels are only being guessed.
pub const guess_margin = 1e-7

// All of them have to cover the rounding of a long calculation.
expect min(touch_margin, cell_margin) > 1000 * F64.epsilon()

// Touching widens a spot's error too, which mustn't add noticeably to the billionth that's
// promised.
expect limit_margin > 100 * touch_margin

// One guess stands for all that are equivalent, by a symmetry that may be a few cell margins off.
// It mustn't fail where one of the others is right.
expect guess_margin > 10 * cell_margin
