// What the choices of motif and run ask of a piece of the customer's cloth. A layout's own claims
// say that each piece gets the heading and the motif that it asks for.
import ./effects { size_of }
import ./job { Job }
import ./panels { Panel, Part }
import ./piece { Hand, Piece }

// A panel's leftmost piece speaks for the others, which match it.
pub spec fn is_centered_as_chosen(piece: Piece, panel: Panel, job: Job) -> Bool {
  middle = middle_of_what_shows(panel, piece.hand, job)
  match (piece.section, piece.motif) {
    (none, none) => not wants_a_motif(panel.part, job)
    (none, some(motif)) => wants_a_motif(panel.part, job) and (motif.right, motif.down) == middle
    (some(_), none) => job.cloth.pattern == :plain
    (some(place), some(motif)) => place > 0 or (motif.right, motif.down) == middle
  }
}

// How far that is from the left seam and the top one. An arm or a wing shows from its front seam to
// the chair's back.
pub spec fn middle_of_what_shows(panel: Panel, hand: Hand?, job: Job) -> (Int, Int) {
  is_behind_a_cushion = panel.part is :inside_back | :inside_arm and job.finish.cushions != :tight
  bottom = panel.height - panel.hidden_below - (if is_behind_a_cushion { 110 } else { 0 })
  down = panel.hidden_above + (bottom - panel.hidden_above) / 2
  from_front = match panel.part {
    :inside_arm | :outside_arm => size_of(:depth, job) / 2
    :inside_wing | :outside_wing => 145
    else => return (panel.width / 2, down)
  }

  has_front_on_its_left = (hand == :left) == (panel.part is :inside_arm | :inside_wing)
  (if has_front_on_its_left { from_front } else { panel.width - from_front }, down)
}

// The arms and the wings each come as a left and a right.
pub spec fn hand_of(part: Part, twin: Int) -> Hand? {
  if part is not :inside_arm | :outside_arm | :inside_wing | :outside_wing { return none }
  if twin == 0 { :left } else { :right }
}

spec fn wants_a_motif(part: Part, job: Job) -> Bool {
  match part {
    :buttons | :piping => false
    :inside_back | :seat_cushion | :back_cushion => job.finish.motif != :as_it_falls
    :seat if job.finish.cushions == :tight => job.finish.motif != :as_it_falls
    else => job.finish.motif == :everywhere
  }
}

// Trimmings may lie either way.
pub spec fn is_run_as_chosen(piece: Piece, panel: Panel, job: Job) -> Bool {
  if panel.part is :buttons | :piping { return true }
  match job.finish.run {
    :upright => piece.heading == :upright
    :sideways => piece.heading == :sideways and piece.section is none
    :either => true
  }
}
