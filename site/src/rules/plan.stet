// Turns a job's panels into pieces, and lays them out on the two rolls.
import ./cloth { Cloth }
import ./finish { Finish, Motif, Run, Source }
import ./job { Job }
import ./joins
import ./layout { Cut, Layout, lay_out, shorter }
import ./panels { Panel, Part, panels_for, source_of }
import ./piece { Heading, Piece, Point }

// The workshop's own cloth, of which there's always enough.
pub const plain_cloth = Cloth { look: :linen, width: 1400, length: 1_000_000 }

pub data Plan { panels: List<Panel>, own: Layout, plain: Layout }

pub fn plan_for(job: Job) -> Plan {
  claim result.own.cloth == job.cloth
  claim result.own.length == length_needed(job)
  claim identical(result.own, own_layout(job))

  Plan { panels: panels_for(job), own: own_layout(job), plain: plain_layout(job) }
}

// The way that suits one piece may spoil the roll for the next, and a wide panel may take less
// joined than turned. So "whichever way fits" tries the other two runs as well.
fn own_layout(job: Job) -> Layout {
  claim result.is_as_good_as(lay_out_run(job))
  claim if job.finish.run != :either { identical(result, lay_out_run(job)) }
  claim if job.finish.run == :either { result.is_as_good_as(lay_out_run(with_run(job, :upright))) }
  claim if job.finish.run == :either and can_run_sideways(job) {
    result.is_as_good_as(lay_out_run(with_run(job, :sideways)))
  }

  as_chosen = lay_out_run(job)
  if job.finish.run != :either { return as_chosen }

  best = shorter(as_chosen, lay_out_run(with_run(job, :upright)))
  if can_run_sideways(job) { shorter(best, lay_out_run(with_run(job, :sideways))) } else { best }
}

fn can_run_sideways(job: Job) -> Bool {
  job.cloth.can_turn() and too_tall_panel(with_run(job, :sideways)) is none
}

fn lay_out_run(job: Job) -> Layout { lay_out(job.cloth, pieces_from(:own, job)) }

fn with_run(job: Job, run: Run) -> Job { Job { ..job, finish: Finish { ..job.finish, run } } }

// Plain panels may turn whatever the run is, so they're tried all one way too. They stay whole.
fn plain_layout(job: Job) -> Layout {
  pieces = pieces_from(:plain, job)
  var best = lay_out(plain_cloth, pieces)
  for heading in Heading.all {
    one_way = pieces.map(piece => Piece { ..piece, heading })
    if one_way.all(piece => piece.can_be_cut_from(plain_cloth)) {
      best = shorter(best, lay_out(plain_cloth, one_way))
    }
  }

  best
}

// There's no estimate anywhere. A length is only ever found by laying the job out.
pub fn length_needed(job: Job) -> Int { own_layout(job).length }

pub fn Plan.part_numbered(self, number: Int) -> Part { @panels[number - 1].part }

pub fn Plan.cuts_of(self, number: Int) -> List<Cut> {
  (@own.cuts + @plain.cuts).filter(cut => cut.piece.number == number)
}

// The pieces that make up one panel, from left to right.
pub fn Plan.sections_of(self, number: Int, twin: Int) -> List<Cut> {
  @cuts_of(number).filter(cut => cut.piece.twin == twin).sorted_by(cut => cut.piece.section else 0)
}

// A panel that's too wide is joined, but one that's run sideways and is too tall can't be cut.
pub fn too_tall_panel(job: Job) -> Panel? {
  if job.finish.run != :sideways or not job.cloth.can_turn() { return none }
  panels_for(job).first_where(panel => {
    source_of(panel.part, job.finish) == :own
      and not whole_piece(panel, job).can_be_cut_from(job.cloth)
  })
}

fn pieces_from(source: Source, job: Job) -> List<Piece> {
  cloth = if source == :own { job.cloth } else { plain_cloth }
  var pieces = List<Piece>()
  for panel in panels_for(job) {
    if source_of(panel.part, job.finish) != source { continue }
    whole = whole_piece(panel, job)
    sections: List<Piece> = if whole.can_be_cut_from(cloth) {
      [whole]
    } else {
      joins.divide(whole, panel.middle(), cloth)
    }

    for twin in 0..panel.count {
      for section in sections { pieces.push(Piece { ..section, twin }) }
    }
  }

  pieces
}

fn whole_piece(panel: Panel, job: Job) -> Piece {
  loose = Piece { number: panel.number, width: panel.width, height: panel.height, heading: none }
  if panel.part.is_trimming() or source_of(panel.part, job.finish) == :plain { return loose }

  heading: Heading? = match job.finish.run {
    :upright => :upright
    :sideways => :sideways
    :either => none
  }

  if not is_centered(panel.part, job) { return Piece { ..loose, heading } }
  Piece { ..loose, heading, motif: Point { right: panel.width / 2, down: panel.middle() } }
}

fn is_centered(part: Part, job: Job) -> Bool {
  match job.finish.motif {
    :as_it_falls => false
    :centered => part is :inside_back | :seat_cushion | :back_cushion
      or (part == :seat and job.finish.cushions == :tight)
    :everywhere => true
  }
}
