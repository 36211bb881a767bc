// Divides a panel that's too wide for the cloth. The middle is never seamed: it's cut from one
// width, and more is joined on at each side that needs it.
import ./cloth { Cloth }
import ./matching { ask_to_match }
import ./piece { Piece, Point, seam_allowance }

// A narrower piece than this is awkward to sew, and looks like a mistake.
const sliver = 80

// The narrowest cloth has 72 cm between its seams, and whole repeats fill at least half of that.
const least_full_width = 360

// Three pieces reach at least this far each way: half of the middle one, and one full width more.
const reach_of_three = least_full_width / 2 + least_full_width

// A motif falls at `motif_point`, and the pattern always runs on across the joins.
pub fn divide(whole: Piece, motif_point: Point, cloth: Cloth) -> List<Piece> {
  spec line = center_line(whole, motif_point, cloth)
  spec is_narrow = line <= reach_of_three and whole.width - line <= reach_of_three

  require 0 < center_line(whole, motif_point, cloth) < whole.width
  require overhangs(whole, center_line(whole, motif_point, cloth), cloth)
  claim result.sum(piece => piece.width) == whole.width
  claim every piece in result { piece.height == whole.height and piece.heading == :upright }
  claim 1 < result.size <= 2 + whole.width / least_full_width and if is_narrow { result.size <= 3 }
  claim every piece in result { piece.chair == whole.chair and piece.hand == whole.hand }
  claim every place, piece in result { piece.number == whole.number and piece.section == place }
  claim ask_to_match(result, cloth)
  claim every piece in result { (piece.motif is none) == (cloth.pattern == :plain) }
  claim if result[0].motif is some(motif) { motif == motif_point }

  // No piece is too narrow to sew, unless the cloth is hardly wider than one repeat.
  claim if cloth.pattern == :plain or cloth.width - cloth.repeat_across > 110 {
    every piece in result { piece.width >= 80 }
  }

  (full, narrowest) = (full_width(cloth), narrowest_piece(cloth))
  left_over = (center_line(whole, motif_point, cloth) - full / 2).floor_mod(full)
  first = if left_over > 0 { left_over } else { full }
  prove first < whole.width
  var pieces = List<Piece>(), done = 0, join = first
  while done < whole.width {
    invariant first
        + least_full_width * pieces.size
        + (if pieces.is_empty() { 0 } else { full - least_full_width })
      <= join
    invariant if done < whole.width {
      join - full < whole.width and if is_narrow { pieces.size <= 2 }
    } else {
      1 < pieces.size <= 2 + whole.width / least_full_width and if is_narrow { pieces.size <= 3 }
    }

    // A join that would leave a sliver is moved inward.
    end = if join < whole.width {
      join.clamp(narrowest, whole.width - narrowest)
    } else {
      whole.width
    }

    width = end - done
    center = Point { ..motif_point, right: motif_point.right - done }
    motif = if cloth.pattern == :plain { none } else { some(center) }
    pieces.push(Piece { ..whole, section: pieces.size, width, heading: :upright, motif })
    (done, join) = (end, join + full)
  }

  pieces
}

// The joins are set evenly about this line, which is measured from the panel's left seam.
fn center_line(whole: Piece, motif_point: Point, cloth: Cloth) -> Int {
  if cloth.pattern == :plain { whole.width / 2 } else { motif_point.right }
}

// With that line in the middle of the roll, the panel would run over a selvedge.
fn overhangs(whole: Piece, line: Int, cloth: Cloth) -> Bool {
  near = cloth.width / 2 - line - seam_allowance
  near < 0 or near + whole.cut_across(:upright) > cloth.width
}

// This is a whole number of repeats, so each full width has its place in the middle of the roll.
fn full_width(cloth: Cloth) -> Int {
  claim least_full_width <= result <= cloth.width - 2 * seam_allowance

  step = if cloth.pattern == :plain { 10 } else { cloth.repeat_across }
  (cloth.width - 2 * seam_allowance) / step * step
}

// A widened piece may begin anywhere in the pattern, so it needs that much room beside one repeat.
fn narrowest_piece(cloth: Cloth) -> Int {
  room = cloth.width - cloth.step_across() - 2 * seam_allowance
  if room > sliver { sliver } else { 1 }
}

test "at every repeat, each piece of a joined panel has a place on the roll where it matches" {
  width = each(750, 751, 829, 830, 1370, 1399, 1429)
  panel_width = each(1400, 1401, 1915, 2190, 4800, 7197, 7200)
  for repeat_across in 10..=720 {
    narrow = Cloth { look: :tulip, width, length: 1000, pattern: :upright, repeat_across }
    middle = Point { right: panel_width / 2, down: 250 }
    pieces = divide(Piece { number: 1, width: panel_width, height: 500 }, middle, narrow)
    expect pieces.all(it => it.can_be_cut_from(narrow))

    // Each one is tagged with a letter.
    expect pieces.size <= 26
  }
}
