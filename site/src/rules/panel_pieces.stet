// Turns one chair's panels into the pieces that are cut for them, joining any that are too wide.
import ./centering { hand_of, is_centered_as_chosen, is_run_as_chosen }
import ./cloth { Cloth }
import ./coverage { covers, make_up, panels_begun, panels_on, pieces_of, roll_for }
import ./finish { Source }
import ./job { Job }
import ./joins
import ./layout { end_to_end }
import ./matching { ask_to_match }
import ./oversize { can_run_sideways, fits_plain_cloth }
import ./panels { Panel, Part, all_at_worst, panels_for, panels_know_what_shows, source_of }
import ./piece { Hand, Heading, Piece }

pub fn pieces_from(source: Source, job: Job) -> List<Piece> {
  proved require source == :own or fits_plain_cloth(job)
  claim covers(result, panels_for(job), source, job.finish)
  claim ask_to_match(result, cloth_from(source, job))
  claim every piece in result { is_wanted(piece, panels_for(job)[piece.number - 1], job) }
  claim every piece in result { has_its_hand(piece, panels_for(job)) }
  claim panels_begun(result) == panels_on(source, panels_for(job), job.finish)
  claim end_to_end(result) <= all_at_worst(panels_for(job))

  cloth = cloth_from(source, job)
  panels = panels_for(job)
  proof panels_know_what_shows(job)
  var pieces = List<Piece>()
  for done, panel in panels {
    invariant covers(pieces, panels[..done], source, job.finish)
    invariant ask_to_match(pieces, cloth)
    invariant every piece in pieces { is_wanted(piece, panels[piece.number - 1], job) }
    invariant every piece in pieces { has_its_hand(piece, panels) }
    invariant panels_begun(pieces) == panels_on(source, panels[..done], job.finish)
    invariant end_to_end(pieces) <= all_at_worst(panels[..done])

    if source_of(panel.part, job.finish) != source { continue }
    first = sections_for(panel, panel.hand(0), job, cloth)
    others = sections_for(panel, panel.hand(1), job, cloth)
    added = twinned(first, others, panel)

    // The two of a pair are alike, or else their pieces are never sewn to each other's.
    prove first == others or panel.hand(0) != panel.hand(1)
    prove ask_to_match(added, cloth)

    // Each panel has its own number, so the new pieces don't mix with the others.
    prove every twin: Int {
      pieces_of(pieces + added, panel.number, twin) == pieces_of(added, panel.number, twin)
    }

    prove every number in 1..=done {
      every twin: Int {
        pieces_of(pieces + added, number, twin) == pieces_of(pieces, number, twin)
      }
    }

    pieces += added
  }

  pieces
}

spec fn is_wanted(piece: Piece, panel: Panel, job: Job) -> Bool {
  piece.chair == 0 and match roll_for(panel.part, job.finish) {
    :own => is_as_chosen(piece, panel, job)
    :plain => piece.section is none
  }
}

// A job that can't be run sideways has a conflict, so the page never lays it out that way.
pub spec fn is_as_chosen(piece: Piece, panel: Panel, job: Job) -> Bool {
  is_centered_as_chosen(piece, panel, job)
    and (is_run_as_chosen(piece, panel, job)
      or (job.finish.run == :sideways and not can_run_sideways(job)))
}

pub spec fn has_its_hand(piece: Piece, panels: [Panel]) -> Bool {
  panels.get(piece.number - 1) is some(panel) and piece.hand == hand_of(panel.part, piece.twin)
}

fn cloth_from(source: Source, job: Job) -> Cloth {
  if source == :own { job.cloth } else { job.plain_cloth() }
}

fn sections_for(panel: Panel, hand: Hand?, job: Job, cloth: Cloth) -> List<Piece> {
  proved require panel.is_chair_sized()
    and cloth == cloth_from(roll_for(panel.part, job.finish), job)
  proved require panels_for(job).has(panel) and panel.knows_what_shows(job)
  proved require hand == panel.hand(0) or hand == panel.hand(1)
  proved require roll_for(panel.part, job.finish) == :own or fits_plain_cloth(job)
  claim every piece in result { is_wanted(piece, panel, job) }
  claim make_up(result, panel) and ask_to_match(result, cloth) and panels_begun(result) == 1
  claim every piece in result { piece.number == panel.number and piece.hand == hand }
  claim end_to_end(result) <= panel.at_worst()

  whole = whole_piece(panel, job, hand)
  if whole.can_be_cut_from(cloth) { return [whole] }
  joins.divide(whole, panel.motif_point(hand), cloth)
}

// One set of sections for each time that the panel is needed: `first`, and after that `others`.
fn twinned(first: [Piece], others: [Piece], panel: Panel) -> List<Piece> {
  proved require make_up(first, panel) and make_up(others, panel)
  proved require every piece in first + others { piece.number == panel.number }
  proved require panels_begun(first) == 1 and panels_begun(others) == 1
  proved require max(end_to_end(first), end_to_end(others)) <= panel.at_worst()
  claim every piece in result {
    piece.number == panel.number and 0 <= piece.twin < panel.count
  }

  claim every piece in result {
    any section in (if piece.twin == 0 { first } else { others }) {
      piece == Piece { ..section, twin: piece.twin }
    }
  }

  claim if panel.count >= 0 { panels_begun(result) == panel.count }
  claim if panel.count >= 0 { end_to_end(result) <= panel.count * panel.at_worst() }
  claim every twin in 0..panel.count { make_up(pieces_of(result, panel.number, twin), panel) }

  var pieces = List<Piece>()
  for twin in 0..panel.count {
    invariant every piece in pieces { piece.number == panel.number and 0 <= piece.twin < twin }
    invariant panels_begun(pieces) == twin and end_to_end(pieces) <= twin * panel.at_worst()
    invariant every done in 0..twin { make_up(pieces_of(pieces, panel.number, done), panel) }

    sections = if twin == 0 { first } else { others }
    set = sections.map(section => Piece { ..section, twin })
    prove pieces_of(pieces + set, panel.number, twin) == set
    prove every done in 0..twin {
      pieces_of(pieces + set, panel.number, done) == pieces_of(pieces, panel.number, done)
    }

    pieces += set
  }

  pieces
}

pub fn whole_piece(panel: Panel, job: Job, hand: Hand? = none) -> Piece {
  loose = Piece {
    number: panel.number,
    hand,
    width: panel.width,
    height: panel.height,
    heading: none,
  }

  if panel.part.is_trimming() or source_of(panel.part, job.finish) == :plain { return loose }

  heading: Heading? = match job.finish.run {
    :upright => :upright
    :sideways => :sideways
    :either => none
  }

  if not is_centered(panel.part, job) { return Piece { ..loose, heading } }
  Piece { ..loose, heading, motif: panel.motif_point(hand) }
}

fn is_centered(part: Part, job: Job) -> Bool {
  match job.finish.motif {
    :as_it_falls => false
    :centered => part is :inside_back | :seat_cushion | :back_cushion
      or (part == :seat and job.finish.cushions == :tight)
    :everywhere => true
  }
}
