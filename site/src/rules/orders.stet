// The orders in which to try laying pieces out. Any order gives a sound layout, so these only
// decide how short it is.
import random { Rng }
import ./piece { Piece }

pub type SortKey = area | height | width | girth | longer_side

pub fn largest_first(pieces: [Piece], sort_key: SortKey) -> List<Piece> {
  claim is_permutation(result, pieces)

  pieces.sorted_by(piece => match sort_key {
    :area => -piece.width * piece.height
    :height => -piece.height
    :width => -piece.width
    :girth => -piece.width - piece.height
    :longer_side => -max(piece.width, piece.height)
  })
}

// The page lays a job out afresh for each option and remedy, so a search places about this many
// pieces, however large the job is. A limit on its time would make the layout depend on the
// machine.
const placements = 2000

pub fn rearrangements_for(count: Size) -> Int {
  if count < 2 { 0 } else { min(count * count, placements / count) }
}

// Swaps two pieces, or two runs of them. One is from the first half, which decides the most.
pub fn rearranged(take order: List<Piece>, edit rng: Rng) -> List<Piece> {
  require order.size >= 2
  claim is_permutation(result, old order)

  (early, other) = (rng.below(order.size / 2), rng.below(order.size))
  if rng.below(2) == 0 {
    order.swap(early, other)
  } else {
    ends = [early, other, rng.below(order.size + 1)].sorted()
    order[ends[0]..ends[2]].rotate_left(ends[1] - ends[0])
  }

  order
}

// Each number below the factorial of how many pieces there are gives another order.
pub fn numbered_order(pieces: [Piece], number: Size) -> List<Piece> {
  claim is_permutation(result, pieces)

  var order: List<Piece> = pieces, rest = number
  for last in 1..order.size {
    order.swap(last, rest % (last + 1))
    rest /= last + 1
  }

  order
}

test "four pieces have 24 orders" {
  pieces = List.filled_by(4, number => Piece { number, width: 1, height: 1 })
  orders = List.filled_by(24, number => numbered_order(pieces, number).map(it => it.number))
  expect Set.of(orders).size == 24
}
