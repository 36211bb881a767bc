// Works out the cloth that a length of piping takes.
import ./piece { seam_allowance }

pub const round_the_cord = 10
const strip_length = 870

// Bias strips are joined on a slant, which costs a strip's width and two seam allowances.
const lost_at_a_join = 70

// A 40 mm strip at 45° takes this much of a square's edge.
pub const bias_pitch = 57

// The largest square still fits on the narrowest cloth.
const smallest_square = 370
const largest_square = 720

// Equal rectangles, measured between their seam allowances.
pub data Blanks { count: Int, width: Int, height: Int }

pub fn straight_strips(length: Int) -> Blanks {
  Blanks { count: length.ceil_div(strip_length), width: round_the_cord, height: strip_length }
}

// As few squares as will do, and then as small as they can be.
pub fn bias_squares(length: Int) -> Blanks {
  count = length.ceil_div(bias_yield(largest_square))
  for side in smallest_square..largest_square by 10 {
    if count * bias_yield(side) >= length { return Blanks { count, width: side, height: side } }
  }

  Blanks { count, width: largest_square, height: largest_square }
}

// The strips either side of a square's diagonal pair up, and each pair is as long as the diagonal.
fn bias_yield(side: Int) -> Int {
  cut = side + 2 * seam_allowance
  (cut / bias_pitch) * (cut * 141 / 100 - 2 * lost_at_a_join)
}

expect straight_strips(1740).count == 2
expect straight_strips(1741).count == 3

// A 40 cm square gives seven pairs, each 56.4 cm long before its two joins.
expect bias_squares(2968) == Blanks { count: 1, width: 370, height: 370 }
expect bias_squares(2969).width == 380

test "bias squares have more area than the strips that come out of them" (length: u16) {
  squares = bias_squares(length)
  expect squares.count * (squares.width + 30) * (squares.height + 30) >= 40 * Int(length)
  expect squares.width + 30 <= 750
}
