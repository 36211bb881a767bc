// Turns a job's panels into pieces, and lays them out on the two rolls.
import ./centering { hand_of, is_centered_as_chosen, is_run_as_chosen }
import ./cloth { Cloth, Width }
import ./coverage {
  a_set_covers_each_chair, a_set_is_cut_alike, any_heading_covers, any_order_covers, are_cut_alike,
  covers, covers_each_chair, make_up, panels_begun, panels_on, pieces_of, roll_for,
}
import ./finish { Finish, Motif, Run, Source }
import ./job { Job }
import ./joins
import ./layout { Cut, Layout, end_to_end, in_whole_repeats, lay_out, shorter }
import ./matching { ask_to_match, asking_is_enough, joins_match }
import ./panels {
  Panel, Part, all_at_worst, are_panels_of, is_a_possible_set, panels_for, panels_know_what_shows,
  source_of,
}
import ./piece { Hand, Heading, Piece, seam_allowance }

// Any chair's plain panels fit on cloth this wide.
pub const ample_plain_width = 1400

pub data Plan { panels: List<Panel>, own: Layout, plain: Layout }

pub fn plan_for(job: Job) -> Plan {
  require fits_plain_cloth(job)
  claim result.own.cloth == job.cloth
  claim result.own.length == length_needed(job)
  claim identical(result.own.cuts, own_layout(on_a_full_roll(job)).cuts)
  claim result.plain.cloth == job.plain_cloth() and result.plain.cloth.width == job.plain_width

  // Between them, the two rolls hold every panel that each chair needs, each on the right one.
  claim result.panels == panels_for(job) and are_panels_of(result.panels, job)
  claim covers_each_chair(result.own.pieces(), result.panels, :own, job)
  claim covers_each_chair(result.plain.pieces(), result.panels, :plain, job)
  claim are_cut_alike(result.own.cuts, job.chairs) and are_cut_alike(result.plain.cuts, job.chairs)

  // The pattern runs on across every join, and the plain cloth has none.
  claim joins_match(result.own)
  claim every piece in result.plain.pieces() { piece.section is none }

  claim every piece in result.own.pieces() {
    1 <= piece.number <= result.panels.size
      and is_as_chosen(piece, result.panels[piece.number - 1], job)
      and has_its_hand(piece, result.panels)
  }

  own = own_layout(on_a_full_roll(job))
  proof asking_is_enough(own)

  // This carries own_layout's claims over to the customer's length.
  proof a_full_roll_is_cut_alike(job)
  Plan { panels: panels_for(job), own: own.on_cloth_of(job.cloth.length), plain: plain_layout(job) }
}

// The layout isn't told how much cloth there is, so getting the quoted length can't change it. Nor
// is it told the plain cloth's width.
fn on_a_full_roll(job: Job) -> Job {
  Job { ..job, cloth: Cloth { ..job.cloth, length: 1_000_000 }, plain_width: ample_plain_width }
}

pub proof fn the_plain_width_leaves_the_customers_roll_alone(job: Job, plain_width: Width) {
  spec other = Job { ..job, plain_width }

  require fits_plain_cloth(job), fits_plain_cloth(other)

  claim if plan_for(job) returns before {
    if plan_for(other) returns after { after.own == before.own }
  }
}

proof fn a_full_roll_is_cut_alike(job: Job) {
  claim panels_for(on_a_full_roll(job)) == panels_for(job)
  claim can_run_sideways(on_a_full_roll(job)) == can_run_sideways(job)
}

// A job that can't be run sideways has a conflict, so the page never lays it out that way.
spec fn is_as_chosen(piece: Piece, panel: Panel, job: Job) -> Bool {
  is_centered_as_chosen(piece, panel, job)
    and (is_run_as_chosen(piece, panel, job)
      or (job.finish.run == :sideways and not can_run_sideways(job)))
}

spec fn has_its_hand(piece: Piece, panels: [Panel]) -> Bool {
  panels.get(piece.number - 1) is some(panel) and piece.hand == hand_of(panel.part, piece.twin)
}

// The way that suits one piece may spoil the roll for the next, and a wide panel may take less
// joined than turned. So "whichever way fits" tries the other two runs as well.
fn own_layout(job: Job) -> Layout {
  claim result.cloth == job.cloth and if is_a_possible_set(job) { result.length <= 1_000_000 }
  claim ask_to_match(result.pieces(), job.cloth)
  claim covers_each_chair(result.pieces(), panels_for(job), :own, job)
  claim are_cut_alike(result.cuts, job.chairs)
  claim every piece in result.pieces() {
    1 <= piece.number <= panels_for(job).size
      and is_as_chosen(piece, panels_for(job)[piece.number - 1], job)
      and has_its_hand(piece, panels_for(job))
  }

  claim result.length == lay_out_run(job).length
    or result.length == lay_out_run(with_run(job, :upright)).length
    or (can_run_sideways(job) and result.length == lay_out_run(with_run(job, :sideways)).length)
  claim result.is_as_good_as(lay_out_run(job))
  claim if job.finish.run != :either { identical(result, lay_out_run(job)) }
  claim if job.finish.run == :either { result.is_as_good_as(lay_out_run(with_run(job, :upright))) }
  claim if job.finish.run == :either and can_run_sideways(job) {
    result.is_as_good_as(lay_out_run(with_run(job, :sideways)))
  }

  as_chosen = lay_out_run(job)
  if job.finish.run != :either { return as_chosen }

  best = shorter(as_chosen, lay_out_run(with_run(job, :upright)))
  if can_run_sideways(job) { shorter(best, lay_out_run(with_run(job, :sideways))) } else { best }
}

fn can_run_sideways(job: Job) -> Bool {
  job.cloth.can_turn() and too_tall_panel(with_run(job, :sideways)) is none
}

fn lay_out_run(job: Job) -> Layout {
  claim result.cloth == job.cloth and if is_a_possible_set(job) { result.length <= 1_000_000 }

  // Each piece beyond one for each panel is counted as a join.
  claim result.joins()
    == result.cuts.size - job.chairs * panels_on(:own, panels_for(job), job.finish)
  claim ask_to_match(result.pieces(), job.cloth)
  claim covers_each_chair(result.pieces(), panels_for(job), :own, job)
  claim are_cut_alike(result.cuts, job.chairs)
  claim every piece in result.pieces() {
    1 <= piece.number <= panels_for(job).size
      and is_as_chosen(piece, panels_for(job)[piece.number - 1], job)
      and has_its_hand(piece, panels_for(job))
  }

  lay_out_roll(:own, pieces_from(:own, job.alone()), job)
}

// Whichever run is shortest for one chair, the set has been tried in that run too.
pub proof fn each_run_is_shared_fairly(job: Job) {
  claim if length_needed(job) returns together {
    if length_needed(job.alone()) returns alone { is_fair_to(job, together, alone) }
  }

  full = on_a_full_roll(job)
  prove on_a_full_roll(job.alone()) == full.alone()
  prove can_run_sideways(full.alone()) == can_run_sideways(full)
  one_run_is_fair(full)
  one_run_is_fair(with_run(full, :upright))
  one_run_is_fair(with_run(full, :sideways))
}

proof fn one_run_is_fair(job: Job) {
  claim if lay_out_run(job) returns set {
    if lay_out_run(job.alone()) returns one { is_fair_to(job, set.length, one.length) }
  }
}

spec fn is_fair_to(job: Job, together: Int, alone: Int) -> Bool {
  together <= job.chairs * in_whole_repeats(alone, job.cloth)
}

// The pieces are one chair's. Laying those out first settles which way round each of them goes.
fn lay_out_roll(source: Source, pieces: [Piece], job: Job) -> Layout {
  proved require covers(pieces, panels_for(job), source, job.finish)
  proved require every piece in pieces { piece.chair == 0 }
  claim result.cloth == cloth_from(source, job) and result.length <= job.chairs * end_to_end(pieces)
  claim covers_each_chair(result.pieces(), panels_for(job), source, job)
  claim are_cut_alike(result.cuts, job.chairs)
  claim every piece in result.pieces() {
    any asked in pieces { is_cut_as(piece, asked) }
  }

  claim result.joins() == result.cuts.size - job.chairs * panels_begun(pieces)

  laid = lay_out(cloth_from(source, job), pieces)
  proof any_order_covers(laid.pieces(), pieces, panels_for(job), source, job.finish)
  proof joins_are_the_other_pieces(laid, pieces)
  if job.chairs == 1 { return laid }

  set = laid.for_set(job.chairs)
  proof a_set_covers_each_chair(set.pieces(), laid, panels_for(job), source, job)
  proof a_set_is_cut_alike(set, laid.cuts, job.chairs)
  prove every cut in laid.cuts { pieces.has(cut.piece) }
  set
}

spec fn is_cut_as(piece: Piece, asked: Piece) -> Bool {
  piece == Piece { ..asked, chair: piece.chair, heading: piece.heading }
    and (asked.heading is none or piece.heading == asked.heading)
}

proof fn joins_are_the_other_pieces(laid: Layout, pieces: [Piece]) {
  require is_permutation(laid.pieces(), pieces)
  claim laid.joins() == laid.cuts.size - panels_begun(pieces)

  prove panels_begun(laid.pieces()) == panels_begun(pieces)
}

fn cloth_from(source: Source, job: Job) -> Cloth {
  if source == :own { job.cloth } else { job.plain_cloth() }
}

fn with_run(job: Job, run: Run) -> Job { Job { ..job, finish: Finish { ..job.finish, run } } }

// The ways that the outside back and the other plain pieces can run.
const turnings: List<(Heading, Heading)> = [
  (:upright, :upright),
  (:sideways, :sideways),
  (:upright, :sideways),
  (:sideways, :upright),
]

// Plain panels may turn whatever the run is. The way that suits one may leave no room for another
// beside it, so each turning is tried too. They stay whole.
fn plain_layout(job: Job) -> Layout {
  proved require fits_plain_cloth(job)
  claim result.cloth == job.plain_cloth()
  claim covers_each_chair(result.pieces(), panels_for(job), :plain, job)
  claim are_cut_alike(result.cuts, job.chairs)
  claim every piece in result.pieces() { piece.section is none }

  (panels, pieces) = (panels_for(job), pieces_from(:plain, job))
  var best = lay_out_roll(:plain, pieces, job)
  for (back, others) in turnings {
    headings = panels.map(panel => if panel.part == :outside_back { back } else { others })
    turned = pieces.map(piece => Piece { ..piece, heading: headings[piece.number - 1] })
    if turned.all(piece => piece.can_be_cut_from(job.plain_cloth())) {
      proof any_heading_covers(turned, pieces, headings, panels, job.finish)
      best = shorter(best, lay_out_roll(:plain, turned, job))
    }
  }

  best
}

// There's no estimate anywhere. A length is only ever found by laying the job out.
pub fn length_needed(job: Job) -> Int {
  // It's never more than can be entered, so there's always the remedy of more cloth.
  claim if is_a_possible_set(job) { result <= 1_000_000 }

  own_layout(on_a_full_roll(job)).length
}

// No layout can be shorter than this, which is the customer's panels with no joins and no waste.
pub fn length_without_waste(job: Job) -> Int {
  margins = 2 * seam_allowance
  own = panels_for(job).filter(panel => source_of(panel.part, job.finish) == :own)
  job.chairs * own.sum(panel => panel.count * (panel.width + margins) * (panel.height + margins))
    / job.cloth.width
}

pub fn Plan.part_numbered(self, number: Int) -> Part { @panels[number - 1].part }

pub fn Plan.cuts_of(self, number: Int) -> List<Cut> {
  (@own.cuts + @plain.cuts).filter(cut => cut.piece.number == number)
}

// The pieces that make up one panel of one chair, from left to right.
pub fn Plan.sections_of(self, number: Int, twin: Int, chair: Int = 0) -> List<Cut> {
  @cuts_of(number)
    .filter(cut => cut.piece.twin == twin and cut.piece.chair == chair)
    .sorted_by(cut => cut.piece.section else 0)
}

// A panel that's too wide is joined, but one that's run sideways and is too tall can't be cut.
pub fn too_tall_panel(job: Job) -> Panel? {
  if job.finish.run != :sideways or not job.cloth.can_turn() { return none }
  panels_for(job).first_where(panel => {
    source_of(panel.part, job.finish) == :own
      and not whole_piece(panel, job).can_be_cut_from(job.cloth)
  })
}

// A panel that's cut from plain cloth is never joined, so it has to fit one way round or the other.
pub fn is_too_large_for_plain(part: Part, job: Job) -> Bool {
  claim result
    == (roll_for(part, job.finish) == :plain and any panel in panels_for(job) {
      panel.part == part and min(panel.width, panel.height) + 30 > job.plain_width
    })

  claim if job.plain_width >= 1360 { not result }

  source_of(part, job.finish) == :plain and panels_for(job).any(panel => {
    panel.part == part and not whole_piece(panel, job).can_be_cut_from(job.plain_cloth())
  })
}

// Piping fits on the narrowest cloth.
pub fn fits_plain_cloth(job: Job) -> Bool {
  not is_too_large_for_plain(:outside_back, job) and not is_too_large_for_plain(:seat, job)
}

fn pieces_from(source: Source, job: Job) -> List<Piece> {
  proved require source == :own or fits_plain_cloth(job)
  claim covers(result, panels_for(job), source, job.finish)
  claim ask_to_match(result, cloth_from(source, job))
  claim every piece in result { is_wanted(piece, panels_for(job)[piece.number - 1], job) }
  claim every piece in result { has_its_hand(piece, panels_for(job)) }
  claim panels_begun(result) == panels_on(source, panels_for(job), job.finish)
  claim end_to_end(result) <= all_at_worst(panels_for(job))

  cloth = cloth_from(source, job)
  panels = panels_for(job)
  proof panels_know_what_shows(job)
  var pieces = List<Piece>()
  for done, panel in panels {
    invariant covers(pieces, panels[..done], source, job.finish)
    invariant ask_to_match(pieces, cloth)
    invariant every piece in pieces { is_wanted(piece, panels[piece.number - 1], job) }
    invariant every piece in pieces { has_its_hand(piece, panels) }
    invariant panels_begun(pieces) == panels_on(source, panels[..done], job.finish)
    invariant end_to_end(pieces) <= all_at_worst(panels[..done])

    if source_of(panel.part, job.finish) != source { continue }
    first = sections_for(panel, panel.hand(0), job, cloth)
    others = sections_for(panel, panel.hand(1), job, cloth)
    added = twinned(first, others, panel)

    // The two of a pair are alike, or else their pieces are never sewn to each other's.
    prove first == others or panel.hand(0) != panel.hand(1)
    prove ask_to_match(added, cloth)

    // Each panel has its own number, so the new pieces don't mix with the others.
    prove every twin: Int {
      pieces_of(pieces + added, panel.number, twin) == pieces_of(added, panel.number, twin)
    }

    prove every number in 1..=done {
      every twin: Int {
        pieces_of(pieces + added, number, twin) == pieces_of(pieces, number, twin)
      }
    }

    pieces += added
  }

  pieces
}

spec fn is_wanted(piece: Piece, panel: Panel, job: Job) -> Bool {
  piece.chair == 0 and match roll_for(panel.part, job.finish) {
    :own => is_as_chosen(piece, panel, job)
    :plain => piece.section is none
  }
}

fn sections_for(panel: Panel, hand: Hand?, job: Job, cloth: Cloth) -> List<Piece> {
  proved require panel.is_chair_sized()
    and cloth == cloth_from(roll_for(panel.part, job.finish), job)
  proved require panels_for(job).has(panel) and panel.knows_what_shows(job)
  proved require hand == panel.hand(0) or hand == panel.hand(1)
  proved require roll_for(panel.part, job.finish) == :own or fits_plain_cloth(job)
  claim every piece in result { is_wanted(piece, panel, job) }
  claim make_up(result, panel) and ask_to_match(result, cloth) and panels_begun(result) == 1
  claim every piece in result { piece.number == panel.number and piece.hand == hand }
  claim end_to_end(result) <= panel.at_worst()

  whole = whole_piece(panel, job, hand)
  if whole.can_be_cut_from(cloth) { return [whole] }

  // With no pattern to center, the joins are set evenly.
  var middle = panel.middle(hand)
  if cloth.pattern == :plain { middle.right = panel.width / 2 }
  joins.divide(whole, middle, cloth)
}

// One set of sections for each time that the panel is needed: `first`, and after that `others`.
fn twinned(first: [Piece], others: [Piece], panel: Panel) -> List<Piece> {
  proved require make_up(first, panel) and make_up(others, panel)
  proved require every piece in first + others { piece.number == panel.number }
  proved require panels_begun(first) == 1 and panels_begun(others) == 1
  proved require max(end_to_end(first), end_to_end(others)) <= panel.at_worst()
  claim every piece in result {
    piece.number == panel.number and 0 <= piece.twin < panel.count
  }

  claim every piece in result {
    any section in (if piece.twin == 0 { first } else { others }) {
      piece == Piece { ..section, twin: piece.twin }
    }
  }

  claim if panel.count >= 0 { panels_begun(result) == panel.count }
  claim if panel.count >= 0 { end_to_end(result) <= panel.count * panel.at_worst() }
  claim every twin in 0..panel.count { make_up(pieces_of(result, panel.number, twin), panel) }

  var pieces = List<Piece>()
  for twin in 0..panel.count {
    invariant every piece in pieces { piece.number == panel.number and 0 <= piece.twin < twin }
    invariant panels_begun(pieces) == twin and end_to_end(pieces) <= twin * panel.at_worst()
    invariant every done in 0..twin { make_up(pieces_of(pieces, panel.number, done), panel) }

    sections = if twin == 0 { first } else { others }
    set = sections.map(section => Piece { ..section, twin })
    prove pieces_of(pieces + set, panel.number, twin) == set
    prove every done in 0..twin {
      pieces_of(pieces + set, panel.number, done) == pieces_of(pieces, panel.number, done)
    }

    pieces += set
  }

  pieces
}

fn whole_piece(panel: Panel, job: Job, hand: Hand? = none) -> Piece {
  loose = Piece {
    number: panel.number,
    hand,
    width: panel.width,
    height: panel.height,
    heading: none,
  }

  if panel.part.is_trimming() or source_of(panel.part, job.finish) == :plain { return loose }

  heading: Heading? = match job.finish.run {
    :upright => :upright
    :sideways => :sideways
    :either => none
  }

  if not is_centered(panel.part, job) { return Piece { ..loose, heading } }
  Piece { ..loose, heading, motif: panel.middle(hand) }
}

fn is_centered(part: Part, job: Job) -> Bool {
  match job.finish.motif {
    :as_it_falls => false
    :centered => part is :inside_back | :seat_cushion | :back_cushion
      or (part == :seat and job.finish.cushions == :tight)
    :everywhere => true
  }
}
