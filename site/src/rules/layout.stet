// Lays pieces out along the roll. Each goes in the first gap that takes it, so small pieces fill
// the holes that large ones leave.
import random
import ./cloth { Cloth, Length }
import ./coverage { copies, is_a_set_of, one_more_chair }
import ./gaps { cut_out }
import ./job { Count }
import ./orders { SortKey, largest_first, rearranged, rearrangements_for }
import ./piece { Area, Heading, Piece }

pub data Cut { piece: Piece, heading: Heading, area: Area }

// The layout runs on past the end of the cloth if it has to, which shows how much is missing.
pub type Layout {
  pub readonly cloth: Cloth,
  pub readonly cuts: List<Cut>,
  pub readonly length: Int,
}
  // Pieces never overlap.
  claim every later in 0..@cuts.size {
    every earlier in 0..later { are_apart(@cuts[earlier].area, @cuts[later].area) }
  }
  claim every cut in @cuts { has_seam_allowance(cut) }
  // Nothing is turned against a nap or a pattern, or against what was asked for.
  claim every cut in @cuts {
    if @cloth.has_nap or @cloth.pattern is :upright | :stripe { cut.heading == :upright }
  }
  claim every cut in @cuts {
    cut.piece.heading is none or cut.piece.heading == cut.heading
  }
  claim every cut in @cuts { is_on_a_motif(cut, @cloth) }
  // Every piece lies between the selvedges and inside the length, and one of them reaches its end.
  claim every cut in @cuts { 0 <= cut.area.near and cut.area.far <= @cloth.width }
  claim every cut in @cuts { 0 <= cut.area.start and cut.area.end <= @length }
  claim if @cuts.is_empty() {
    @length == 0
  } else {
    any cut in @cuts { cut.area.end == @length }
  }

spec fn are_apart(a: Area, b: Area) -> Bool {
  a.end <= b.start or b.end <= a.start or a.far <= b.near or b.far <= a.near
}

// There are 15 mm to spare on each of the four sides.
spec fn has_seam_allowance(cut: Cut) -> Bool {
  across = (cut.area.far - 15) - (cut.area.near + 15)
  along = (cut.area.end - 15) - (cut.area.start + 15)
  match cut.heading {
    :upright => across == cut.piece.width and along == cut.piece.height
    :sideways => along == cut.piece.width and across == cut.piece.height
  }
}

// This reads the repeats as they were measured, and not the steps that the layout works in.
spec fn is_on_a_motif(cut: Cut, cloth: Cloth) -> Bool {
  motif = cut.piece.motif else return true
  (across, along) = match cut.heading {
    :upright => (cut.area.near + 15 + motif.right, cut.area.start + 15 + motif.down)
    :sideways => (cut.area.far - 15 - motif.down, cut.area.start + 15 + motif.right)
  }

  is_in_a_column = (across - cloth.width / 2).floor_mod(cloth.repeat_across) == 0
  is_in_a_row = (along - cloth.repeat_along / 2).floor_mod(cloth.repeat_along) == 0
  match cloth.pattern {
    :plain => true
    :stripe => is_in_a_column
    :all_over | :upright => is_in_a_column and is_in_a_row
  }
}

pub spec fn Layout.pieces(self) -> [Piece] { @cuts.map(cut => cut.piece) }

// How many seams it takes to make whole panels of the pieces.
pub fn Layout.joins(self) -> Int { @cuts.count(cut => (cut.piece.section else 0) > 0) }

// Of two layouts of the same panels, the one with fewer pieces has fewer joins.
pub spec fn Layout.is_as_good_as(self, other: Layout) -> Bool {
  @length <= other.length and (@length < other.length or @cuts.size <= other.cuts.size)
}

// At worst each piece lies beyond all the others, and waits for the longest repeat that there is.
pub spec fn end_to_end(pieces: [Piece]) -> Int {
  pieces.sum(piece => {
    along = if piece.heading == :upright { piece.height } else { max(piece.width, piece.height) }
    longest_wait(piece) + along + 30
  })
}

spec fn longest_wait(piece: Piece) -> Int {
  if piece.motif is none { 0 } else { 1500 }
}

// The length, rounded up to a whole repeat along.
pub spec fn in_whole_repeats(length: Int, cloth: Cloth) -> Int {
  if cloth.pattern is :plain | :stripe { return length }
  length.ceil_div(cloth.repeat_along) * cloth.repeat_along
}

// Begins with the largest pieces first, and keeps each change of order that saves cloth. A shorter
// layout may still exist.
pub fn lay_out(cloth: Cloth, pieces: [Piece]) -> Layout {
  require pieces.all(piece => piece.can_be_cut_from(cloth))
  claim result.cloth == cloth
  claim is_permutation(result.cuts.map(cut => cut.piece), pieces)
  claim result.length <= end_to_end(pieces)

  var best = lay_in_order(cloth, largest_first(pieces, :area))
  for sort_key in SortKey.all[1..] { best.try_order(largest_first(pieces, sort_key)) }

  // The seed is fixed, so the same pieces always get the same layout.
  var rng = random.new(0)
  for _ in 0..rearrangements_for(pieces.size) {
    best.try_order(rearranged(best.cuts.map(cut => cut.piece), edit rng))
  }

  best
}

// Lays the pieces again in this order, if that's shorter.
pub fn Layout.try_order(edit self, order: [Piece]) {
  claim @cloth == old @cloth and @length <= old @length
  claim identical(self, old self) or @pieces() == order

  var trial = Layout { cloth: @cloth, cuts: [], length: 0 }, free = gaps.uncut(@cloth)
  for piece in order {
    trial.add(piece, edit free)
    if trial.length >= @length { return }
  }

  self = trial
}

// Lays these pieces out for each chair of a set, the same way round as they lie here.
pub fn Layout.for_set(self, chairs: Count) -> Layout {
  claim result.cloth == @cloth and is_a_set_of(result.pieces(), @cuts, chairs)
  claim result.length <= chairs * in_whole_repeats(@length, @cloth)
  claim result.length <= chairs * end_to_end(@pieces())
  claim result.cuts.size - result.joins() == chairs * (@cuts.size - @joins())

  row = @in_a_row(chairs)
  repacked = row.repacked()
  proof as_many_joins(repacked, row)
  shorter(repacked, row)
}

// Lays the same pieces out afresh, so that the chairs of a set can fill one another's gaps.
pub fn Layout.repacked(self) -> Layout {
  claim result.cloth == @cloth and is_permutation(result.pieces(), @pieces())
  claim result.length <= end_to_end(@pieces())

  pieces = @cuts.map(cut => cut.piece)
  var best = lay_out(@cloth, pieces.sorted_by(it => (it.number, it.twin, it.section else 0)))
  best.try_order(pieces)
  best
}

proof fn as_many_joins(a: Layout, b: Layout) {
  require is_permutation(a.pieces(), b.pieces())
  claim a.cuts.size == b.cuts.size and a.joins() == b.joins()

  prove a.pieces().count(it => (it.section else 0) > 0)
    == b.pieces().count(it => (it.section else 0) > 0)
}

// The layout over and over. Each begins a whole number of repeats on, so its motifs fall the same.
pub fn Layout.in_a_row(self, chairs: Count) -> Layout {
  claim result.cloth == @cloth and is_a_set_of(result.pieces(), @cuts, chairs)
  claim result.length <= chairs * in_whole_repeats(@length, @cloth)
  claim end_to_end(result.pieces()) <= chairs * end_to_end(@pieces())
  claim result.cuts.size - result.joins() == chairs * (@cuts.size - @joins())

  repeats = @length.ceil_div(@cloth.step_along())
  pitch = repeats * @cloth.step_along()
  prove pitch == in_whole_repeats(@length, @cloth) and pitch >= @length

  var row = Layout { cloth: @cloth, cuts: [], length: 0 }
  for chair in 0..chairs {
    proof one_more_chair(row.pieces(), @cuts, chair)
    row.append(self, chair * repeats, chair)
  }

  row
}

fn Layout.append(edit self, single: Layout, repeats: Int, chair: Int) {
  proved require single.cloth == @cloth and @length <= repeats * @cloth.step_along()
  claim @cloth == old @cloth and @length <= repeats * @cloth.step_along() + single.length
  claim @pieces() == old @pieces() + copies(single.cuts, chair)
  claim end_to_end(@pieces()) <= end_to_end(old @pieces()) + end_to_end(single.pieces())
  claim @cuts.size == old @cuts.size + single.cuts.size
    and @joins() == old @joins() + single.joins()

  if single.cuts.is_empty() { return }
  distance = repeats * @cloth.step_along()
  moved = single.cuts.map(cut => cut.moved(distance, chair))
  prove every i, cut in moved { is_on_a_motif(cut, @cloth) } by {
    a_motif_repeats(single.cuts[i], cut, @cloth, repeats)
  }

  @cuts += moved
  @length = distance + single.length
}

proof fn a_motif_repeats(cut: Cut, moved: Cut, cloth: Cloth, repeats: Int) {
  require is_on_a_motif(cut, cloth), moved.heading == cut.heading
  require moved.piece.motif == cut.piece.motif
  require moved.area.near == cut.area.near, moved.area.far == cut.area.far
  require moved.area.start == cut.area.start + repeats * cloth.step_along()
  claim is_on_a_motif(moved, cloth)
}

fn Cut.moved(self, distance: Int, chair: Int) -> Cut {
  area = Area { ..@area, start: @area.start + distance, end: @area.end + distance }
  Cut { ..self, piece: Piece { ..@piece, chair, heading: @heading }, area }
}

// The same layout, on a longer or shorter piece of the same cloth.
pub fn Layout.on_cloth_of(take self, length: Length) -> Layout {
  claim identical(result.cuts, old @cuts) and result.length == old @length
  claim result.cloth == Cloth { ..old @cloth, length }
  claim result.pieces() == old @pieces()

  Layout { ..self, cloth: Cloth { ..@cloth, length } }
}

// Of two that are the same length, it's the one with fewer joins.
pub fn shorter(take a: Layout, take b: Layout) -> Layout {
  if (b.length, b.joins()) < (a.length, a.joins()) { b } else { a }
}

fn lay_in_order(cloth: Cloth, pieces: [Piece]) -> Layout {
  claim result.cloth == cloth
  claim result.cuts.map(cut => cut.piece) == pieces
  claim result.length <= end_to_end(pieces)

  var layout = Layout { cloth, cuts: [], length: 0 }, free = gaps.uncut(cloth)
  for piece in pieces { layout.add(piece, edit free) }
  layout
}

fn Layout.add(edit self, piece: Piece, edit free: List<Area>) {
  proved require every gap in free { @is_free(gap) }
  claim every gap in free { @is_free(gap) }
  claim @cloth == old @cloth
  claim @cuts.map(cut => cut.piece) == old @cuts.map(cut => cut.piece) + [piece]
  claim @length <= old @length + end_to_end([piece])

  best = @best_cut(piece, free)
  cut_out(edit free, best.area)
  @length = max(@length, best.area.end)
  @cuts.push(best)
}

fn Layout.best_cut(self, piece: Piece, free: [Area]) -> Cut {
  proved require every gap in free { @is_free(gap) }

  if not piece.can_lie(@cloth, :sideways) { return @earliest_cut(piece, :upright, free) }
  sideways = @earliest_cut(piece, :sideways, free)
  if not piece.can_lie(@cloth, :upright) { return sideways }
  upright = @earliest_cut(piece, :upright, free)
  if sideways.area.end < upright.area.end { sideways } else { upright }
}

spec fn Layout.has_room_for(self, cut: Cut) -> Bool {
  has_seam_allowance(cut)
    and is_on_a_motif(cut, @cloth)
    and cut.area.start <= @length + longest_wait(cut.piece)
    and @is_free(cut.area)
}

spec fn Layout.is_free(self, area: Area) -> Bool {
  0 <= area.start
    and 0 <= area.near
    and area.far <= @cloth.width
    and every other in @cuts { are_apart(other.area, area) }
}

// Tries the piece in the near corner of each gap. There's always room beyond the last piece.
fn Layout.earliest_cut(self, piece: Piece, heading: Heading, free: [Area]) -> Cut {
  require piece.can_lie(@cloth, heading)
  proved require every gap in free { @is_free(gap) }
  claim result.piece == piece and result.heading == heading and @has_room_for(result)

  (along, across) = (piece.cut_along(heading), piece.cut_across(heading))
  var best = piece.lined_up(@cloth, heading, @length, 0)
  for gap in free {
    if gap.start > best.start or gap.far - gap.near < across or gap.end - gap.start < along {
      continue
    }

    area = piece.lined_up(@cloth, heading, gap.start, gap.near)
    if gap.holds(area) and (area.start, area.near) < (best.start, best.near) { best = area }
  }

  Cut { piece, heading, area: best }
}
