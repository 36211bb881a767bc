// Why the search for a cure always finds one. Each conflict has a step that surely ends it, and
// those steps never undo one another, so the search can always take them, if it finds no better.
import ./change { Change }
import ./conflict { Conflict }
import ./effects { after }
import ./job { Job }
import ./oversize { ample_plain_width }

// A step that ends the conflict in any job, and leaves the wanted change standing. There's none
// for a panel that's too tall when Sideways is wanted, which has a remedy of its own.
pub spec fn sure_step(conflict: Conflict, wanted: Change) -> Change {
  match conflict {
    :turned_pattern | :turned_stripe | :turned_nap if wanted is :choose(:run(_)) =>
      :sample(:rosette)
    :too_tall_to_turn if wanted is :choose(:run(:either)) => wanted
    :turned_pattern | :turned_stripe | :turned_nap | :too_tall_to_turn => :choose(:run(:upright))
    :no_motif if wanted is :choose(:motif(_)) => :sample(:rosette)
    :no_motif => :choose(:motif(:as_it_falls))
    :no_room_for_cushion if wanted is :choose(:cushions(_) | :platform(_)) => :frame(:club)
    :no_room_for_cushion => :choose(:cushions(:tight))
    :nothing_hides_seat if wanted is :choose(:platform(_)) => :choose(:cushions(:seat))
    :nothing_hides_seat => :choose(:platform(:own))
    :back_too_thin if wanted is :choose(:back(_)) => :frame(:club)
    :buttoned_stripe if wanted is :choose(:back(_)) => :sample(:rosette)
    :buttoned_motif if wanted is :choose(:back(_)) => :choose(:motif(:as_it_falls))
    :hidden_buttons if wanted is :choose(:back(_)) => :choose(:cushions(:tight))
    :back_too_thin | :buttoned_stripe | :buttoned_motif | :hidden_buttons => :choose(:back(:smooth))
    :skirt_over_show_wood if wanted is :choose(:skirt(_)) => :frame(:club)
    :pleated_nap if wanted is :choose(:skirt(_)) => :sample(:rosette)
    :skirt_over_show_wood | :pleated_nap => :choose(:skirt(:bare))
    :straight_round_wings if wanted is :choose(:piping(_)) => :frame(:club)
    :straight_round_wings => :choose(:piping(:unpiped))
    :plain_back_too_large if wanted is :choose(:outside_back(_)) => :plain_width(ample_plain_width)
    :plain_back_too_large => :choose(:outside_back(:own))
    :plain_seat_too_large if wanted is :choose(:platform(_)) => :plain_width(ample_plain_width)
    :plain_seat_too_large => :choose(:platform(:own))
  }
}

pub spec fn is_offered(step: Change, menus: [List<Change>]) -> Bool {
  any menu in menus { menu.has(step) }
}

spec fn are_alike(a: Change, b: Change) -> Bool {
  a.topic() == b.topic()
    and (a is :frame(_)) == (b is :frame(_))
    and (a is :plain_width(_)) == (b is :plain_width(_))
}

pub spec fn is_about_one_thing(menu: [Change]) -> Bool {
  every a in menu {
    every b in menu { are_alike(a, b) }
  }
}

// A frame counts as taken whatever it measures, and a plain cloth's width if the cloth is wider.
spec fn is_taken(step: Change, job: Job) -> Bool {
  match step {
    :frame(frame) => job.frame == frame
    :plain_width(width) => job.plain_width >= width
    else => after(step, job) == job
  }
}

// Each sure step has been taken already, or is still on a menu.
pub spec fn has_a_way_out(job: Job, menus: [List<Change>], wanted: Change) -> Bool {
  opaque
  (every menu in menus { is_about_one_thing(menu) }) and every conflict: Conflict {
    is_taken(sure_step(conflict, wanted), job) or is_offered(sure_step(conflict, wanted), menus)
  }
}

pub proof fn a_sure_step_ends_its_conflict(conflict: Conflict, wanted: Change, job: Job) {
  claim not conflict.is_in(after(sure_step(conflict, wanted), job))
}

spec fn is_a_sure_kind(step: Change) -> Bool {
  step is :choose(_) | :frame(_) | :sample(_) | :plain_width(_)
}

proof fn sure_steps_agree(a: Conflict, b: Conflict, wanted: Change) {
  claim sure_step(a, wanted) == sure_step(b, wanted)
    or not are_alike(sure_step(a, wanted), sure_step(b, wanted))
  claim is_a_sure_kind(sure_step(a, wanted)) and is_a_sure_kind(sure_step(b, wanted))
}

proof fn a_step_stays_taken(taken: Change, other: Change, job: Job) {
  require is_a_sure_kind(taken), is_a_sure_kind(other)
  claim if taken == other or (is_taken(taken, job) and not are_alike(taken, other)) {
    is_taken(taken, after(other, job))
  }
}

pub proof fn a_sure_step_keeps_the_way_out(
  conflict: Conflict,
  wanted: Change,
  job: Job,
  menu: List<Change>,
  menus: [List<Change>],
) {
  require has_a_way_out(job, menus, wanted), menus.has(menu), menu.has(sure_step(conflict, wanted))
  claim has_a_way_out(
    after(sure_step(conflict, wanted), job),
    menus.filter(it => it != menu),
    wanted,
  )

  next = after(sure_step(conflict, wanted), job)
  prove every other: Conflict {
    is_taken(sure_step(other, wanted), next)
      or is_offered(sure_step(other, wanted), menus.filter(it => it != menu))
  } by {
    sure_steps_agree(other, conflict, wanted)
    a_step_stays_taken(sure_step(other, wanted), sure_step(conflict, wanted), job)
  }
}

pub proof fn a_sure_step_is_offered(
  conflict: Conflict,
  wanted: Change,
  job: Job,
  menus: [List<Change>],
) {
  require has_a_way_out(job, menus, wanted), conflict.is_in(job)
  claim is_offered(sure_step(conflict, wanted), menus)

  a_sure_step_ends_its_conflict(conflict, wanted, job)
}
