// What it means for the pattern to run on across a join. Nothing here calls the code that divides a
// panel or places its pieces.
import ./cloth { Cloth }
import ./layout { Cut, Layout }
import ./piece { Piece }

pub spec fn joins_match(layout: Layout) -> Bool {
  every left in layout.cuts {
    every right in layout.cuts {
      if are_joined(left.piece, right.piece) { seams_match(left, right, layout.cloth) }
    }
  }
}

// The pieces of a pair can be mixed, unless one panel is for the left and one for the right.
spec fn are_joined(left: Piece, right: Piece) -> Bool {
  left.number == right.number
    and left.hand == right.hand
    and left.section is some(place)
    and right.section is some(next)
    and next == place + 1
}

// The two lines that are sewn together lie a whole number of repeats apart on the roll.
spec fn seams_match(left: Cut, right: Cut, cloth: Cloth) -> Bool {
  across = (left.area.far - 15) - (right.area.near + 15)
  along = left.area.start - right.area.start
  left.heading == :upright
    and right.heading == :upright
    and (cloth.pattern == :plain or across.floor_mod(cloth.repeat_across) == 0)
    and (cloth.pattern is :plain | :stripe or along.floor_mod(cloth.repeat_along) == 0)
}

// Pieces that are joined ask for a motif at the same point of their panel.
pub spec fn ask_to_match(pieces: [Piece], cloth: Cloth) -> Bool {
  every left in pieces {
    every right in pieces {
      if are_joined(left, right) { share_a_motif(left, right, cloth) }
    }
  }
}

spec fn share_a_motif(left: Piece, right: Piece, cloth: Cloth) -> Bool {
  if left.heading != :upright or right.heading != :upright { return false }
  cloth.pattern == :plain
    or (left.motif is some(a)
      and right.motif is some(b)
      and a.right == b.right + left.width
      and a.down == b.down)
}

pub proof fn asking_is_enough(layout: Layout) {
  require ask_to_match(layout.pieces(), layout.cloth)
  claim joins_match(layout)
}
