// Lays out the customer's own cloth, in the run that was chosen or the best of the three.
import ./coverage {
  a_set_covers_each_chair, a_set_is_cut_alike, any_order_covers, are_cut_alike, covers,
  covers_each_chair, panels_begun, panels_on,
}
import ./job { Job }
import ./layout { Layout, end_to_end, lay_out, shorter }
import ./matching { ask_to_match }
import ./oversize { can_run_sideways }
import ./panel_pieces { has_its_hand, is_as_chosen, pieces_from }
import ./panels { is_a_possible_set, panels_for }
import ./piece { Piece }

// The layout is on the customer's cloth. It has each chair's panels, cut alike and as they were
// chosen, and the pattern runs on across every join.
pub spec fn is_the_own_roll_of(layout: Layout, job: Job) -> Bool {
  panels = panels_for(job)
  layout.cloth == job.cloth
    and covers_each_chair(layout.pieces(), panels, :own, job)
    and are_cut_alike(layout.cuts, job.chairs)
    and ask_to_match(layout.pieces(), job.cloth)
    and every piece in layout.pieces() {
      1 <= piece.number <= panels.size
        and is_as_chosen(piece, panels[piece.number - 1], job)
        and has_its_hand(piece, panels)
    }
}

// The way that suits one piece may spoil the roll for the next, and a wide panel may take less
// joined than turned. So "whichever way fits" tries the other two runs as well.
pub fn own_layout(job: Job) -> Layout {
  claim is_the_own_roll_of(result, job)
  claim if is_a_possible_set(job) { result.length <= 1_000_000 }

  claim result.length == lay_out_run(job).length
    or result.length == lay_out_run(job.with_run(:upright)).length
    or (can_run_sideways(job) and result.length == lay_out_run(job.with_run(:sideways)).length)
  claim result.is_as_good_as(lay_out_run(job))
  claim if job.finish.run != :either { identical(result, lay_out_run(job)) }
  claim if job.finish.run == :either { result.is_as_good_as(lay_out_run(job.with_run(:upright))) }
  claim if job.finish.run == :either and can_run_sideways(job) {
    result.is_as_good_as(lay_out_run(job.with_run(:sideways)))
  }

  as_chosen = lay_out_run(job)
  if job.finish.run != :either { return as_chosen }

  best = shorter(as_chosen, lay_out_run(job.with_run(:upright)))
  if can_run_sideways(job) { shorter(best, lay_out_run(job.with_run(:sideways))) } else { best }
}

pub fn lay_out_run(job: Job) -> Layout {
  claim is_the_own_roll_of(result, job)
  claim if is_a_possible_set(job) { result.length <= 1_000_000 }

  // Each piece beyond one for each panel is counted as a join.
  claim result.joins()
    == result.cuts.size - job.chairs * panels_on(:own, panels_for(job), job.finish)

  lay_out_chairs(pieces_from(:own, job.alone()), job)
}

// The pieces are one chair's. Laying those out first settles which way round each of them goes.
fn lay_out_chairs(pieces: [Piece], job: Job) -> Layout {
  proved require covers(pieces, panels_for(job), :own, job.finish)
  proved require every piece in pieces { piece.chair == 0 }
  claim result.cloth == job.cloth and result.length <= job.chairs * end_to_end(pieces)
  claim covers_each_chair(result.pieces(), panels_for(job), :own, job)
  claim are_cut_alike(result.cuts, job.chairs)
  claim every piece in result.pieces() {
    any asked in pieces { is_cut_as(piece, asked) }
  }

  claim result.joins() == result.cuts.size - job.chairs * panels_begun(pieces)

  single = lay_out(job.cloth, pieces)
  proof any_order_covers(single.pieces(), pieces, panels_for(job), :own, job.finish)
  proof joins_are_the_other_pieces(single, pieces)
  if job.chairs == 1 { return single }

  set = single.for_set(job.chairs)
  proof a_set_covers_each_chair(set.pieces(), single, panels_for(job), :own, job)
  proof a_set_is_cut_alike(set, single.cuts, job.chairs)
  prove every cut in single.cuts { pieces.has(cut.piece) }
  set
}

spec fn is_cut_as(piece: Piece, asked: Piece) -> Bool {
  piece == Piece { ..asked, chair: piece.chair, heading: piece.heading }
    and (asked.heading is none or piece.heading == asked.heading)
}

proof fn joins_are_the_other_pieces(laid: Layout, pieces: [Piece]) {
  require is_permutation(laid.pieces(), pieces)
  claim laid.joins() == laid.cuts.size - panels_begun(pieces)

  prove panels_begun(laid.pieces()) == panels_begun(pieces)
}
