// A job's plan: its panels, and their layouts on the customer's roll and the plain one.
import ./cloth { Cloth, Width }
import ./job { Job }
import ./layout { Cut, Layout }
import ./matching { asking_is_enough, joins_match }
import ./oversize { ample_plain_width, can_run_sideways, fits_plain_cloth }
import ./own_roll { is_the_own_roll_of, own_layout }
import ./panels { Panel, Part, are_panels_of, is_a_possible_set, panels_for, source_of }
import ./piece { seam_allowance }
import ./plain_roll { is_the_plain_roll_of, plain_layout }

pub data Plan { panels: List<Panel>, own: Layout, plain: Layout }

pub fn plan_for(job: Job) -> Plan {
  require fits_plain_cloth(job)

  // Between them, the two rolls hold every panel that each chair needs, each on the right one.
  claim result.panels == panels_for(job) and are_panels_of(result.panels, job)
  claim is_the_own_roll_of(result.own, job) and joins_match(result.own)
  claim is_the_plain_roll_of(result.plain, job) and result.plain.cloth.width == job.plain_width

  // The length that's quoted is that of this very layout.
  claim result.own.length == length_needed(job)
  claim identical(result.own.cuts, own_layout(on_a_full_roll(job)).cuts)

  own = own_layout(on_a_full_roll(job))
  proof asking_is_enough(own)

  // This carries own_layout's claims over to the customer's length.
  proof a_full_roll_is_cut_alike(job)
  Plan { panels: panels_for(job), own: own.on_cloth_of(job.cloth.length), plain: plain_layout(job) }
}

// The layout isn't told how much cloth there is, so getting the quoted length can't change it. Nor
// is it told the plain cloth's width.
pub fn on_a_full_roll(job: Job) -> Job {
  Job { ..job, cloth: Cloth { ..job.cloth, length: 1_000_000 }, plain_width: ample_plain_width }
}

// There's no estimate anywhere. A length is only ever found by laying the job out.
pub fn length_needed(job: Job) -> Int {
  // It's never more than can be entered, so there's always the remedy of more cloth.
  claim if is_a_possible_set(job) { result <= 1_000_000 }

  own_layout(on_a_full_roll(job)).length
}

// No layout can be shorter than this, which is the customer's panels with no joins and no waste.
pub fn length_without_waste(job: Job) -> Int {
  margins = 2 * seam_allowance
  own = panels_for(job).filter(panel => source_of(panel.part, job.finish) == :own)
  job.chairs * own.sum(panel => panel.count * (panel.width + margins) * (panel.height + margins))
    / job.cloth.width
}

pub fn Plan.part_numbered(self, number: Int) -> Part { @panels[number - 1].part }

pub fn Plan.cuts_of(self, number: Int) -> List<Cut> {
  (@own.cuts + @plain.cuts).filter(cut => cut.piece.number == number)
}

// The pieces that make up one panel of one chair, from left to right.
pub fn Plan.sections_of(self, number: Int, twin: Int, chair: Int = 0) -> List<Cut> {
  @cuts_of(number)
    .filter(cut => cut.piece.twin == twin and cut.piece.chair == chair)
    .sorted_by(cut => cut.piece.section else 0)
}

pub proof fn the_plain_width_leaves_the_customers_roll_alone(job: Job, plain_width: Width) {
  spec other = Job { ..job, plain_width }

  require fits_plain_cloth(job), fits_plain_cloth(other)

  claim if plan_for(job) returns before {
    if plan_for(other) returns after { after.own == before.own }
  }
}

proof fn a_full_roll_is_cut_alike(job: Job) {
  claim panels_for(on_a_full_roll(job)) == panels_for(job)
  claim can_run_sideways(on_a_full_roll(job)) == can_run_sideways(job)
}
