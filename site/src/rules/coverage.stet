// What it means for the pieces on a roll to cover a chair. Plans are claimed in these terms, and
// nothing here calls the code that makes them.
import ./finish { Finish, Source }
import ./job { Count, Job }
import ./layout { Cut, Layout }
import ./panels { Panel, Part }
import ./piece { Heading, Piece }

// Each chair of the job has its own pieces, which cover it, and there are no others.
pub spec fn covers_each_chair(pieces: [Piece], panels: [Panel], roll: Source, job: Job) -> Bool {
  (every piece in pieces { 0 <= piece.chair < job.chairs })
    and every chair in 0..job.chairs { covers(of_chair(pieces, chair), panels, roll, job.finish) }
}

pub spec fn of_chair(pieces: [Piece], chair: Int) -> [Piece] {
  pieces.filter(piece => piece.chair == chair)
}

// Whatever is cut for one chair is cut for every chair, the same way round.
pub spec fn are_cut_alike(cuts: [Cut], chairs: Int) -> Bool {
  every cut in cuts {
    every chair in 0..chairs {
      any other in cuts {
        other.piece == Piece { ..cut.piece, chair } and other.heading == cut.heading
      }
    }
  }
}

// Each chair has just the pieces of a single layout, and they have to lie as they did there.
pub spec fn is_a_set_of(pieces: [Piece], single: [Cut], chairs: Int) -> Bool {
  (every piece in pieces { 0 <= piece.chair < chairs }) and every chair in 0..chairs {
    is_permutation(of_chair(pieces, chair), copies(single, chair))
  }
}

pub spec fn copies(single: [Cut], chair: Int) -> [Piece] {
  single.map(cut => Piece { ..cut.piece, chair, heading: cut.heading })
}

// The roll holds the whole of each panel that's meant for it, as often as it's needed, and no more.
pub spec fn covers(pieces: [Piece], panels: [Panel], roll: Source, finish: Finish) -> Bool {
  (every piece in pieces {
    1 <= piece.number <= panels.size
      and roll_for(panels[piece.number - 1].part, finish) == roll
      and 0 <= piece.twin < panels[piece.number - 1].count
  })
    and every panel in panels {
      every twin in 0..panel.count {
        if roll_for(panel.part, finish) == roll {
          make_up(pieces_of(pieces, panel.number, twin), panel)
        }
      }
    }
}

pub spec fn roll_for(part: Part, finish: Finish) -> Source {
  is_plain = (part == :outside_back and finish.outside_back == :plain)
    or (part == :seat and finish.platform == :plain)
    or (part == :piping and finish.piping == :contrast)
  if is_plain { :plain } else { :own }
}

// How many panels are cut from the roll, counting both of a pair.
pub spec fn panels_on(roll: Source, panels: [Panel], finish: Finish) -> Int {
  panels.sum(panel => if roll_for(panel.part, finish) == roll { panel.count } else { 0 })
}

// How many of the pieces are whole panels, or the leftmost of one that's joined.
pub spec fn panels_begun(pieces: [Piece]) -> Int {
  pieces.count(piece => (piece.section else 0) <= 0)
}

pub spec fn pieces_of(pieces: [Piece], number: Int, twin: Int) -> [Piece] {
  pieces.filter(piece => piece.number == number and piece.twin == twin)
}

// Sewn side by side, they're the panel's size. If there are several, each place has one of them.
pub spec fn make_up(pieces: [Piece], panel: Panel) -> Bool {
  pieces.sum(piece => piece.width) == panel.width
    and (every piece in pieces {
      piece.height == panel.height and (piece.section is none) == (pieces.size == 1)
    })
    and every place in 0..pieces.size {
      any piece in pieces { (piece.section else 0) == place }
    }
}

pub proof fn any_order_covers(
  laid: [Piece],
  pieces: [Piece],
  panels: [Panel],
  roll: Source,
  finish: Finish,
) {
  require is_permutation(laid, pieces), covers(pieces, panels, roll, finish)
  claim covers(laid, panels, roll, finish)

  prove every panel in panels {
    every twin in 0..panel.count {
      if roll_for(panel.part, finish) == roll {
        make_up(pieces_of(laid, panel.number, twin), panel)
      }
    }
  } by {
    any_order_makes_up(
      pieces_of(laid, panel.number, twin),
      pieces_of(pieces, panel.number, twin),
      panel,
    )
  }
}

proof fn any_order_makes_up(laid: [Piece], pieces: [Piece], panel: Panel) {
  require is_permutation(laid, pieces), make_up(pieces, panel)
  claim make_up(laid, panel)
}

pub proof fn any_heading_covers(
  turned: [Piece],
  pieces: [Piece],
  headings: [Heading],
  panels: [Panel],
  finish: Finish,
) {
  require turned == pieces.map(piece => turned_by(piece, headings)),
    covers(pieces, panels, :plain, finish)
  claim covers(turned, panels, :plain, finish)

  prove every panel in panels {
    every twin in 0..panel.count {
      pieces_of(turned, panel.number, twin)
        == pieces_of(pieces, panel.number, twin).map(piece => turned_by(piece, headings))
    }
  } by {
    turning_keeps_panels(pieces, headings, panel.number, twin)
  }
}

// There's a heading for each panel.
spec fn turned_by(piece: Piece, headings: [Heading]) -> Piece {
  Piece { ..piece, heading: headings.get(piece.number - 1) }
}

proof fn turning_keeps_panels(pieces: [Piece], headings: [Heading], number: Int, twin: Int) {
  claim pieces_of(pieces.map(piece => turned_by(piece, headings)), number, twin)
    == pieces_of(pieces, number, twin).map(piece => turned_by(piece, headings))

  if pieces.size > 0 {
    turning_keeps_panels(pieces[..pieces.size - 1], headings, number, twin)
  }
}

pub proof fn one_more_chair(pieces: [Piece], single: [Cut], chairs: Int) {
  require 0 <= chairs < 8, is_a_set_of(pieces, single, chairs)
  claim is_a_set_of(pieces + copies(single, chairs), single, chairs + 1)

  added = copies(single, chairs)
  prove of_chair(pieces + added, chairs) == added
}

pub proof fn a_set_covers_each_chair(
  set: [Piece],
  single: Layout,
  panels: [Panel],
  roll: Source,
  job: Job,
) {
  require is_a_set_of(set, single.cuts, job.chairs),
    covers(single.pieces(), panels, roll, job.finish)
  claim covers_each_chair(set, panels, roll, job)

  prove every chair in 0..job.chairs { covers(of_chair(set, chair), panels, roll, job.finish) } by {
    a_copy_covers(single.cuts, chair, panels, roll, job.finish)
    any_order_covers(of_chair(set, chair), copies(single.cuts, chair), panels, roll, job.finish)
  }
}

proof fn a_copy_covers(single: [Cut], chair: Int, panels: [Panel], roll: Source, finish: Finish) {
  require 0 <= chair < 8, covers(single.map(cut => cut.piece), panels, roll, finish)
  claim covers(copies(single, chair), panels, roll, finish)

  prove every panel in panels {
    every twin in 0..panel.count {
      if roll_for(panel.part, finish) == roll {
        make_up(pieces_of(copies(single, chair), panel.number, twin), panel)
      }
    }
  } by {
    copying_keeps_panels(single, chair, panel.number, twin)
    a_copy_makes_up(cuts_of(single, panel.number, twin), chair, panel)
  }
}

spec fn cuts_of(cuts: [Cut], number: Int, twin: Int) -> [Cut] {
  cuts.filter(cut => cut.piece.number == number and cut.piece.twin == twin)
}

proof fn copying_keeps_panels(single: [Cut], chair: Int, number: Int, twin: Int) {
  require 0 <= chair < 8
  claim pieces_of(copies(single, chair), number, twin)
    == copies(cuts_of(single, number, twin), chair)
  claim pieces_of(single.map(cut => cut.piece), number, twin)
    == cuts_of(single, number, twin).map(cut => cut.piece)

  if single.size > 0 {
    copying_keeps_panels(single[..single.size - 1], chair, number, twin)
  }
}

proof fn a_copy_makes_up(cuts: [Cut], chair: Int, panel: Panel) {
  require 0 <= chair < 8, make_up(cuts.map(cut => cut.piece), panel)
  claim make_up(copies(cuts, chair), panel)
}

pub proof fn a_set_is_cut_alike(set: Layout, single: [Cut], chairs: Count) {
  require is_a_set_of(set.pieces(), single, chairs)
  claim every piece in set.pieces() { copies(single, piece.chair).has(piece) }
  claim are_cut_alike(set.cuts, chairs)

  prove every piece in set.pieces() { copies(single, piece.chair).has(piece) }

  prove every cut in set.cuts {
    every chair in 0..chairs { set.pieces().has(Piece { ..cut.piece, chair }) }
  } by {
    prove copies(single, chair).has(Piece { ..cut.piece, chair })
    prove of_chair(set.pieces(), chair).has(Piece { ..cut.piece, chair })
  }

  prove every cut in set.cuts { cut.piece.heading == cut.heading }
}
