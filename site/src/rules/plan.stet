// Lays a job's pieces out on the two rolls.
import ./cloth { Cloth, Width }
import ./coverage {
  a_set_covers_each_chair, a_set_is_cut_alike, any_order_covers, are_cut_alike, covers,
  covers_each_chair, panels_begun, panels_on,
}
import ./finish { Source }
import ./job { Job }
import ./layout { Cut, Layout, end_to_end, in_whole_repeats, lay_out, shorter }
import ./matching { ask_to_match, asking_is_enough, joins_match }
import ./oversize { ample_plain_width, can_run_sideways, fits_plain_cloth }
import ./panel_pieces { cloth_from, has_its_hand, is_as_chosen, pieces_from }
import ./panels { Panel, Part, are_panels_of, is_a_possible_set, panels_for, source_of }
import ./piece { Piece, seam_allowance }
import ./plain_roll { is_the_plain_roll_of, plain_layout }

pub data Plan { panels: List<Panel>, own: Layout, plain: Layout }

pub fn plan_for(job: Job) -> Plan {
  require fits_plain_cloth(job)
  claim result.own.cloth == job.cloth
  claim result.own.length == length_needed(job)
  claim identical(result.own.cuts, own_layout(on_a_full_roll(job)).cuts)
  claim is_the_plain_roll_of(result.plain, job) and result.plain.cloth.width == job.plain_width

  // Between them, the two rolls hold every panel that each chair needs, each on the right one.
  claim result.panels == panels_for(job) and are_panels_of(result.panels, job)
  claim covers_each_chair(result.own.pieces(), result.panels, :own, job)
  claim are_cut_alike(result.own.cuts, job.chairs)

  // The pattern runs on across every join.
  claim joins_match(result.own)

  claim every piece in result.own.pieces() {
    1 <= piece.number <= result.panels.size
      and is_as_chosen(piece, result.panels[piece.number - 1], job)
      and has_its_hand(piece, result.panels)
  }

  own = own_layout(on_a_full_roll(job))
  proof asking_is_enough(own)

  // This carries own_layout's claims over to the customer's length.
  proof a_full_roll_is_cut_alike(job)
  Plan { panels: panels_for(job), own: own.on_cloth_of(job.cloth.length), plain: plain_layout(job) }
}

// The layout isn't told how much cloth there is, so getting the quoted length can't change it. Nor
// is it told the plain cloth's width.
fn on_a_full_roll(job: Job) -> Job {
  Job { ..job, cloth: Cloth { ..job.cloth, length: 1_000_000 }, plain_width: ample_plain_width }
}

pub proof fn the_plain_width_leaves_the_customers_roll_alone(job: Job, plain_width: Width) {
  spec other = Job { ..job, plain_width }

  require fits_plain_cloth(job), fits_plain_cloth(other)

  claim if plan_for(job) returns before {
    if plan_for(other) returns after { after.own == before.own }
  }
}

proof fn a_full_roll_is_cut_alike(job: Job) {
  claim panels_for(on_a_full_roll(job)) == panels_for(job)
  claim can_run_sideways(on_a_full_roll(job)) == can_run_sideways(job)
}

// The way that suits one piece may spoil the roll for the next, and a wide panel may take less
// joined than turned. So "whichever way fits" tries the other two runs as well.
fn own_layout(job: Job) -> Layout {
  claim result.cloth == job.cloth and if is_a_possible_set(job) { result.length <= 1_000_000 }
  claim ask_to_match(result.pieces(), job.cloth)
  claim covers_each_chair(result.pieces(), panels_for(job), :own, job)
  claim are_cut_alike(result.cuts, job.chairs)
  claim every piece in result.pieces() {
    1 <= piece.number <= panels_for(job).size
      and is_as_chosen(piece, panels_for(job)[piece.number - 1], job)
      and has_its_hand(piece, panels_for(job))
  }

  claim result.length == lay_out_run(job).length
    or result.length == lay_out_run(job.with_run(:upright)).length
    or (can_run_sideways(job) and result.length == lay_out_run(job.with_run(:sideways)).length)
  claim result.is_as_good_as(lay_out_run(job))
  claim if job.finish.run != :either { identical(result, lay_out_run(job)) }
  claim if job.finish.run == :either { result.is_as_good_as(lay_out_run(job.with_run(:upright))) }
  claim if job.finish.run == :either and can_run_sideways(job) {
    result.is_as_good_as(lay_out_run(job.with_run(:sideways)))
  }

  as_chosen = lay_out_run(job)
  if job.finish.run != :either { return as_chosen }

  best = shorter(as_chosen, lay_out_run(job.with_run(:upright)))
  if can_run_sideways(job) { shorter(best, lay_out_run(job.with_run(:sideways))) } else { best }
}

fn lay_out_run(job: Job) -> Layout {
  claim result.cloth == job.cloth and if is_a_possible_set(job) { result.length <= 1_000_000 }

  // Each piece beyond one for each panel is counted as a join.
  claim result.joins()
    == result.cuts.size - job.chairs * panels_on(:own, panels_for(job), job.finish)
  claim ask_to_match(result.pieces(), job.cloth)
  claim covers_each_chair(result.pieces(), panels_for(job), :own, job)
  claim are_cut_alike(result.cuts, job.chairs)
  claim every piece in result.pieces() {
    1 <= piece.number <= panels_for(job).size
      and is_as_chosen(piece, panels_for(job)[piece.number - 1], job)
      and has_its_hand(piece, panels_for(job))
  }

  lay_out_roll(:own, pieces_from(:own, job.alone()), job)
}

// Whichever run is shortest for one chair, the set has been tried in that run too.
pub proof fn each_run_is_shared_fairly(job: Job) {
  claim if length_needed(job) returns together {
    if length_needed(job.alone()) returns alone { is_fair_to(job, together, alone) }
  }

  full = on_a_full_roll(job)
  prove on_a_full_roll(job.alone()) == full.alone()
  prove can_run_sideways(full.alone()) == can_run_sideways(full)
  one_run_is_fair(full)
  one_run_is_fair(full.with_run(:upright))
  one_run_is_fair(full.with_run(:sideways))
}

proof fn one_run_is_fair(job: Job) {
  claim if lay_out_run(job) returns set {
    if lay_out_run(job.alone()) returns one { is_fair_to(job, set.length, one.length) }
  }
}

spec fn is_fair_to(job: Job, together: Int, alone: Int) -> Bool {
  together <= job.chairs * in_whole_repeats(alone, job.cloth)
}

// The pieces are one chair's. Laying those out first settles which way round each of them goes.
fn lay_out_roll(source: Source, pieces: [Piece], job: Job) -> Layout {
  proved require covers(pieces, panels_for(job), source, job.finish)
  proved require every piece in pieces { piece.chair == 0 }
  claim result.cloth == cloth_from(source, job) and result.length <= job.chairs * end_to_end(pieces)
  claim covers_each_chair(result.pieces(), panels_for(job), source, job)
  claim are_cut_alike(result.cuts, job.chairs)
  claim every piece in result.pieces() {
    any asked in pieces { is_cut_as(piece, asked) }
  }

  claim result.joins() == result.cuts.size - job.chairs * panels_begun(pieces)

  laid = lay_out(cloth_from(source, job), pieces)
  proof any_order_covers(laid.pieces(), pieces, panels_for(job), source, job.finish)
  proof joins_are_the_other_pieces(laid, pieces)
  if job.chairs == 1 { return laid }

  set = laid.for_set(job.chairs)
  proof a_set_covers_each_chair(set.pieces(), laid, panels_for(job), source, job)
  proof a_set_is_cut_alike(set, laid.cuts, job.chairs)
  prove every cut in laid.cuts { pieces.has(cut.piece) }
  set
}

spec fn is_cut_as(piece: Piece, asked: Piece) -> Bool {
  piece == Piece { ..asked, chair: piece.chair, heading: piece.heading }
    and (asked.heading is none or piece.heading == asked.heading)
}

proof fn joins_are_the_other_pieces(laid: Layout, pieces: [Piece]) {
  require is_permutation(laid.pieces(), pieces)
  claim laid.joins() == laid.cuts.size - panels_begun(pieces)

  prove panels_begun(laid.pieces()) == panels_begun(pieces)
}

// There's no estimate anywhere. A length is only ever found by laying the job out.
pub fn length_needed(job: Job) -> Int {
  // It's never more than can be entered, so there's always the remedy of more cloth.
  claim if is_a_possible_set(job) { result <= 1_000_000 }

  own_layout(on_a_full_roll(job)).length
}

// No layout can be shorter than this, which is the customer's panels with no joins and no waste.
pub fn length_without_waste(job: Job) -> Int {
  margins = 2 * seam_allowance
  own = panels_for(job).filter(panel => source_of(panel.part, job.finish) == :own)
  job.chairs * own.sum(panel => panel.count * (panel.width + margins) * (panel.height + margins))
    / job.cloth.width
}

pub fn Plan.part_numbered(self, number: Int) -> Part { @panels[number - 1].part }

pub fn Plan.cuts_of(self, number: Int) -> List<Cut> {
  (@own.cuts + @plain.cuts).filter(cut => cut.piece.number == number)
}

// The pieces that make up one panel of one chair, from left to right.
pub fn Plan.sections_of(self, number: Int, twin: Int, chair: Int = 0) -> List<Cut> {
  @cuts_of(number)
    .filter(cut => cut.piece.twin == twin and cut.piece.chair == chair)
    .sorted_by(cut => cut.piece.section else 0)
}
