// Divides a panel that's wider than the cloth. The middle is never seamed: it's cut from one width,
// and more is joined on at each side.
import ./cloth { Cloth }
import ./matching { ask_to_match }
import ./piece { Piece, Point, seam_allowance }

// A narrower piece than this is awkward to sew, and looks like a mistake.
const sliver = 80

// `middle` is how far down a motif should fall. The pattern always runs on across the joins.
pub fn divide(whole: Piece, middle: Int, cloth: Cloth) -> List<Piece> {
  require whole.width + 2 * seam_allowance > cloth.width
  claim result.sum(piece => piece.width) == whole.width
  claim every piece in result { piece.height == whole.height and piece.heading == :upright }
  claim 1 < result.size <= 2 + whole.width / 360 and if whole.width <= 1000 { result.size <= 3 }
  claim every piece in result { piece.chair == whole.chair }
  claim every place, piece in result { piece.number == whole.number and piece.section == place }
  claim ask_to_match(result, cloth)
  claim every piece in result { (piece.motif is none) == (cloth.pattern == :plain) }
  claim if result[0].motif is some(motif) {
    motif.down == middle and motif.right == whole.width / 2
  }

  // No piece is too narrow to sew, unless the cloth is hardly wider than one repeat.
  claim if cloth.pattern == :plain or cloth.width - cloth.repeat_across > 110 {
    every piece in result { piece.width >= 80 }
  }

  (full, narrowest) = (full_width(cloth), narrowest_piece(cloth))
  left_side = whole.width / 2 - full / 2
  first = if left_side % full > 0 { left_side % full } else { full }
  var pieces = List<Piece>(), done = 0, join = first
  while done < whole.width {
    invariant first + 360 * pieces.size + (if pieces.is_empty() { 0 } else { full - 360 }) <= join
    invariant if done < whole.width {
      join - full < whole.width and if whole.width <= 1000 { pieces.size <= 2 }
    } else {
      1 < pieces.size <= 2 + whole.width / 360 and if whole.width <= 1000 { pieces.size <= 3 }
    }

    // A join that would leave a sliver is moved inward.
    end = if join < whole.width {
      join.clamp(narrowest, whole.width - narrowest)
    } else {
      whole.width
    }

    width = end - done
    center = Point { right: whole.width / 2 - done, down: middle }
    motif = if cloth.pattern == :plain { none } else { some(center) }
    pieces.push(Piece { ..whole, section: pieces.size, width, heading: :upright, motif })
    (done, join) = (end, join + full)
  }

  pieces
}

// This is a whole number of repeats, so each full width has its place in the middle of the roll.
fn full_width(cloth: Cloth) -> Int {
  claim 360 <= result <= cloth.width - 2 * seam_allowance

  step = if cloth.pattern == :plain { 10 } else { cloth.repeat_across }
  (cloth.width - 2 * seam_allowance) / step * step
}

// A widened piece may begin anywhere in the pattern, so it needs that much room beside one repeat.
fn narrowest_piece(cloth: Cloth) -> Int {
  room = cloth.width - cloth.step_across() - 2 * seam_allowance
  if room > sliver { sliver } else { 1 }
}

test "at every repeat, each piece of a joined panel has a place on the roll where it matches" {
  width = each(750, 751, 829, 830, 1370, 1399, 1429)
  panel_width = each(1400, 1401, 1915, 2190, 4800, 7197, 7200)
  for repeat_across in 10..=720 {
    narrow = Cloth { look: :tulip, width, length: 1000, pattern: :upright, repeat_across }
    pieces = divide(Piece { number: 1, width: panel_width, height: 500 }, 250, narrow)
    expect pieces.all(it => it.can_be_cut_from(narrow))

    // Each one is tagged with a letter.
    expect pieces.size <= 26
  }
}
