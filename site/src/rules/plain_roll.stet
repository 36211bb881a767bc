// Searches for the layout that takes the least of the workshop's plain cloth.
import ./coverage {
  a_set_covers_each_chair, a_set_is_cut_alike, any_heading_covers, any_order_covers, are_cut_alike,
  covers, covers_each_chair,
}
import ./job { Job }
import ./layout { Layout, lay_out, shorter }
import ./orders { numbered_order }
import ./oversize { fits_plain_cloth }
import ./panel_pieces { pieces_from }
import ./panels { panels_for }
import ./piece { Heading, Piece }

// The ways that the outside back and the other plain pieces can run.
const turnings: List<(Heading, Heading)> = [
  (:upright, :upright),
  (:sideways, :sideways),
  (:upright, :sideways),
  (:sideways, :upright),
]

// The layout is on the job's plain cloth, and has each chair's plain panels, cut alike and whole.
pub spec fn is_the_plain_roll_of(layout: Layout, job: Job) -> Bool {
  layout.cloth == job.plain_cloth()
    and covers_each_chair(layout.pieces(), panels_for(job), :plain, job)
    and are_cut_alike(layout.cuts, job.chairs)
    and every piece in layout.pieces() { piece.section is none }
}

// Plain panels may turn whatever the run is. The way that suits one may leave no room for another
// beside it, so each turning is tried too.
pub fn plain_layout(job: Job) -> Layout {
  proved require fits_plain_cloth(job)
  claim is_the_plain_roll_of(result, job)

  (panels, pieces) = (panels_for(job), pieces_from(:plain, job))
  var best = lay_out_turning(pieces, job)
  for (back, others) in turnings {
    headings = panels.map(panel => if panel.part == :outside_back { back } else { others })
    turned = pieces.map(piece => Piece { ..piece, heading: headings[piece.number - 1] })
    if turned.all(piece => piece.can_be_cut_from(job.plain_cloth())) {
      proof any_heading_covers(turned, pieces, headings, panels, job.finish)
      best = shorter(best, lay_out_turning(turned, job))
    }
  }

  best
}

// The pieces are one chair's. Laying those out first settles which way round each of them goes.
fn lay_out_turning(pieces: [Piece], job: Job) -> Layout {
  proved require covers(pieces, panels_for(job), :plain, job.finish)
  proved require every piece in pieces { piece.chair == 0 and piece.section is none }
  claim is_the_plain_roll_of(result, job)

  single = lay_out(job.plain_cloth(), pieces)
  proof any_order_covers(single.pieces(), pieces, panels_for(job), :plain, job.finish)
  if job.chairs == 1 { return single }

  row = single.in_a_row(job.chairs)
  set = shorter(interlocked(row), row)
  proof a_set_covers_each_chair(set.pieces(), single, panels_for(job), :plain, job)
  proof a_set_is_cut_alike(set, single.cuts, job.chairs)
  prove every cut in single.cuts { cut.piece.section is none }
  set
}

// Two chairs' backs and seats may have to interlock, and four pieces are few enough to try in all
// their 24 orders.
fn interlocked(row: Layout) -> Layout {
  claim result.cloth == row.cloth and is_permutation(result.pieces(), row.pieces())

  var best = row.repacked()
  if row.cuts.size == 4 {
    pieces = row.cuts.map(cut => cut.piece)
    for number in 0..24 { best.try_order(numbered_order(pieces, number)) }
  }

  best
}
