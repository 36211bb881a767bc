// Divides a panel that's wider than the cloth. The middle is never seamed: it's cut from one width,
// and more is joined on at each side.
import ./cloth { Cloth }
import ./matching { ask_to_match }
import ./piece { Piece, Point, seam_allowance }

// A narrower piece than this is avoided, unless that would double the number of joins.
const sliver = 80

// `middle` is how far down a motif should fall. The pattern always runs on across the joins.
pub fn divide(whole: Piece, middle: Int, cloth: Cloth) -> List<Piece> {
  require whole.width + 2 * seam_allowance > cloth.width
  claim result.sum(piece => piece.width) == whole.width
  claim every piece in result { piece.height == whole.height and piece.heading == :upright }
  claim 1 < result.size <= 2 + whole.width / 180
  claim every place, piece in result { piece.number == whole.number and piece.section == place }
  claim ask_to_match(result, cloth)
  claim every piece in result { (piece.motif is none) == (cloth.pattern == :plain) }
  claim if result[0].motif is some(motif) {
    motif.down == middle and motif.right == whole.width / 2
  }

  // No piece is too narrow to sew, unless the cloth is hardly wider than one repeat.
  claim if cloth.pattern == :plain or cloth.width - cloth.repeat_across > 110 {
    every piece in result { piece.width >= 80 }
  }

  full = full_width(whole.width, cloth)
  left_side = whole.width / 2 - full / 2
  var pieces = List<Piece>(), done = 0
  while done < whole.width {
    invariant 180 * (pieces.size - 1) <= done + if done < whole.width { 0 } else { 180 }

    width = if done == 0 and left_side % full > 0 {
      left_side % full
    } else {
      min(full, whole.width - done)
    }

    center = Point { right: whole.width / 2 - done, down: middle }
    motif = if cloth.pattern == :plain { none } else { some(center) }
    pieces.push(Piece { ..whole, section: pieces.size, width, heading: :upright, motif })
    done += width
  }

  pieces
}

// This is a whole number of repeats, so every join falls at the same place in the pattern.
fn full_width(panel_width: Int, cloth: Cloth) -> Int {
  claim 180 <= result <= cloth.width - 2 * seam_allowance

  step = if cloth.pattern == :plain { 10 } else { cloth.repeat_across }
  widest = (cloth.width - 2 * seam_allowance) / step * step
  var full = widest
  while full > widest / 2 {
    if (panel_width - full) / 2 % full >= sliver { return full }
    full -= step
  }

  widest
}

test "at every repeat, each piece of a joined panel has a place on the roll where it matches" {
  (width, panel_width) = (each(750, 751, 1370, 1399), each(1400, 1915, 4800))
  for repeat_across in 10..=720 {
    narrow = Cloth { look: :tulip, width, length: 1000, pattern: :upright, repeat_across }
    pieces = divide(Piece { number: 1, width: panel_width, height: 500 }, 250, narrow)
    expect pieces.all(it => it.can_be_cut_from(narrow))

    // Each one is tagged with a letter.
    expect pieces.size <= 26
  }
}
