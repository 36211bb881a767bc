// Finds the panels that are too large for their cloth, and can't be joined. Each is a conflict.
import ./coverage { roll_for }
import ./job { Job }
import ./panel_pieces { whole_piece }
import ./panels { Panel, Part, panels_for, source_of }

// Any chair's plain panels fit on cloth this wide.
pub const ample_plain_width = 1400

// A panel that's too wide is joined, but one that's run sideways and is too tall can't be cut.
pub fn too_tall_panel(job: Job) -> Panel? {
  claim never panics

  if job.finish.run != :sideways or not job.cloth.can_turn() { return none }
  panels_for(job).first_where(panel => {
    source_of(panel.part, job.finish) == :own
      and not whole_piece(panel, job).can_be_cut_from(job.cloth)
  })
}

pub fn can_run_sideways(job: Job) -> Bool {
  job.cloth.can_turn() and too_tall_panel(job.with_run(:sideways)) is none
}

// A panel that's cut from plain cloth is never joined, so it has to fit one way round or the other.
pub fn is_too_large_for_plain(part: Part, job: Job) -> Bool {
  claim result
    == (roll_for(part, job.finish) == :plain and any panel in panels_for(job) {
      panel.part == part and min(panel.width, panel.height) + 30 > job.plain_width
    })

  claim if job.plain_width >= 1360 { not result }

  source_of(part, job.finish) == :plain and panels_for(job).any(panel => {
    panel.part == part and not whole_piece(panel, job).can_be_cut_from(job.plain_cloth())
  })
}

// Piping fits on the narrowest cloth.
pub fn fits_plain_cloth(job: Job) -> Bool {
  not is_too_large_for_plain(:outside_back, job) and not is_too_large_for_plain(:seat, job)
}
