// What the choices of motif and run ask of a piece of the customer's cloth. A layout's own claims
// say that each piece gets the heading and the motif that it asks for.
import ./job { Job }
import ./panels { Panel, Part }
import ./piece { Piece }

// A panel's leftmost piece speaks for the others, which match it.
pub spec fn is_centered_as_chosen(piece: Piece, panel: Panel, job: Job) -> Bool {
  middle = panel.hidden_above + (panel.height - panel.hidden_above - panel.hidden_below) / 2
  match (piece.section, piece.motif) {
    (none, none) => not wants_a_motif(panel.part, job)
    (none, some(motif)) =>
      wants_a_motif(panel.part, job) and motif.down == middle and motif.right == panel.width / 2
    (some(_), none) => job.cloth.pattern == :plain
    (some(place), some(motif)) =>
      place > 0 or (motif.down == middle and motif.right == panel.width / 2)
  }
}

spec fn wants_a_motif(part: Part, job: Job) -> Bool {
  match part {
    :buttons | :piping => false
    :inside_back | :seat_cushion | :back_cushion => job.finish.motif != :as_it_falls
    :seat if job.finish.cushions == :tight => job.finish.motif != :as_it_falls
    else => job.finish.motif == :everywhere
  }
}

// Trimmings may lie either way.
pub spec fn is_run_as_chosen(piece: Piece, panel: Panel, job: Job) -> Bool {
  if panel.part is :buttons | :piping { return true }
  match job.finish.run {
    :upright => piece.heading == :upright
    :sideways => piece.heading == :sideways and piece.section is none
    :either => true
  }
}
