// Says whether an option is available, and finds the changes that would free one that isn't.
import ./barest { a_barest_finish_fits, begins_with_a_finish }
import ./change { Change, apply_all }
import ./choice { Choice, Topic }
import ./cloth { Width, widest }
import ./conflict { Conflict, conflicts_in, is_sound }
import ./coverage { roll_for }
import ./economies { ways_to_fit }
import ./effects {
  a_choice_can_wait, after, after_all, leaves_alone, one_after_the_other, spares_the_chairs,
}
import ./frame { Frame }
import ./job { Job }
import ./oversize { ample_plain_width, too_tall_panel }
import ./panels { Part }
import ./plan { length_needed }
import ./way_out { has_a_way_out, is_about_one_thing, is_offered, sure_step }

pub type Obstacle = conflicts(List<Conflict>) | too_little_cloth(needed: Int)

// A choice is open if it has no conflict, and it fits, takes no more cloth, leaves something off or
// moves something to plain cloth.
pub spec fn is_open(choice: Choice, job: Job) -> Bool {
  next = after(:choose(choice), job)
  if not is_sound(next) { return false }
  choice is :motif(:as_it_falls)
      | :cushions(:tight)
      | :back(:smooth)
      | :skirt(:bare)
      | :piping(:unpiped)
    or choice is :piping(:contrast) | :outside_back(:plain) | :platform(:plain)
    or length_needed(next) <= job.cloth.length
    or length_needed(next) <= length_needed(job)
}

// The obstacle is the whole truth about why this job can't be had.
pub spec fn Obstacle.explains(self, refused: Job) -> Bool {
  match self {
    :conflicts(named) => not named.is_empty()
      and every conflict: Conflict { named.has(conflict) == conflict.is_in(refused) }
    :too_little_cloth(needed) =>
      is_sound(refused) and needed == length_needed(refused) and needed > refused.cloth.length
  }
}

// When the cloth is already short, a choice that makes that no worse stays available.
pub fn obstacle_to(choice: Choice, job: Job) -> Obstacle? {
  claim (result is none) == is_open(choice, job)
  claim if result is some(obstacle) { obstacle.explains(after(:choose(choice), job)) }

  // Nobody is kept from moving a part off the customer's roll because that roll is too short.
  claim every part: Part {
    if roll_for(part, job.finish) == :own
        and roll_for(part, after(:choose(choice), job).finish) == :plain {
      result is not some(:too_little_cloth(_))
    }
  }

  next = Change.choose(choice).applied_to(job)
  if not is_sound(next) { return :conflicts(conflicts_in(next)) }
  if asks_less_of_the_cloth(choice) { return none }
  needed = length_needed(next)
  if needed <= job.cloth.length or needed <= length_needed(job) { return none }
  :too_little_cloth(needed)
}

// Now and then fewer pieces happen to pack worse, which is no reason to make someone keep a skirt.
fn asks_less_of_the_cloth(choice: Choice) -> Bool {
  choice is :motif(:as_it_falls)
    | :cushions(:tight)
    | :back(:smooth)
    | :skirt(:bare)
    | :piping(:unpiped | :contrast)
    | :outside_back(:plain)
    | :platform(:plain)
}

// The remedy opens the choice, and does it by changing other things.
pub spec fn frees(remedy: [Change], choice: Choice, job: Job) -> Bool {
  is_open(choice, after_all(remedy, job)) and leaves_alone(remedy, choice.topic())
}

// Each remedy is a list of changes to other things, after which the choice can be made.
pub fn remedies_for(choice: Choice, job: Job) -> List<List<Change>> {
  claim every remedy in result { frees(remedy, choice, job) }
  claim is_open(choice, job) or not result.is_empty()
  claim every remedy in result { spares_the_chairs(remedy, job) }

  // More cloth isn't the first remedy, if a barest finish fits with the choice.
  spec asked_for = after(:choose(choice), job)
  claim if is_sound(asked_for) and a_barest_finish_fits(asked_for, [choice.topic()]) {
    begins_with_a_finish(result)
  }

  wanted = Change.choose(choice).applied_to(job)
  if is_sound(wanted) { return ways_to_afford(choice, job, []) }

  menus = finish_menus(job, choice.topic())
    + [wider_plain_cloths(job), other_frames(job), other_cloths(job)]

  // Sideways has no sure way out of its own, so it borrows that of "whichever way fits".
  spec surely: Choice = if choice == :run(:sideways) { :run(:either) } else { choice }
  prove has_a_way_out(after(:choose(surely), job), menus, :choose(surely))
  var found = cures(wanted, menus)
  if found.is_empty() { found.push(on_wider_cloth(job, menus)) }

  // No menu has a measurement or a number of chairs on it, so no cure has.
  prove every cure in found { spares_the_chairs(cure, job) }
  found.map(cure => with_enough_cloth(cure, choice, job))
}

// A measured chair may be too tall to run sideways on any sample. So this cures what would keep any
// panel from turning, and then asks for as wide a cloth as it takes.
fn on_wider_cloth(job: Job, menus: [List<Change>]) -> List<Change> {
  proved require every menu in menus { leaves_alone(menu, :run) }
  proved require has_a_way_out(after(:choose(:run(:either)), job), menus, :choose(:run(:either)))
  claim is_sound(after_all(result, after(:choose(:run(:sideways)), job)))
  claim every step in result { step is :width(_) or is_offered(step, menus) }

  turned = Change.choose(:run(:either)).applied_to(job)
  ways = cures(turned, menus)
  prove not ways.is_empty()
  cure = ways[0]
  proof a_choice_can_wait(:run(:either), cure, job)
  proof a_choice_can_wait(:run(:sideways), cure, job)
  sideways = Change.choose(:run(:sideways)).applied_to(apply_all(cure, job))
  cure + [:width(width_to_turn(sideways))]
}

// The least width, in whole centimeters and from the present one up, that no panel is too tall for.
fn width_to_turn(job: Job) -> Width {
  claim too_tall_panel(after(:width(result), job)) is none

  for width in job.cloth.width.ceil_div(10) * 10..widest by 10 {
    if too_tall_panel(Change.width(width).applied_to(job)) is none { return width }
  }

  widest
}

// Curing a conflict is no use if the choice is then out of reach for want of cloth.
fn with_enough_cloth(cure: List<Change>, choice: Choice, job: Job) -> List<Change> {
  proved require is_sound(after_all(cure, after(:choose(choice), job)))
    and leaves_alone(cure, choice.topic())
  claim frees(result, choice, job)
  claim if spares_the_chairs(cure, job) { spares_the_chairs(result, job) }

  proof a_choice_can_wait(choice, cure, job)
  cured = apply_all(cure, job)
  if is_sound(cured) and obstacle_to(choice, cured) is none { return cure }
  ways = ways_to_afford(choice, cured, cure.filter_map(it => it.topic()))
  way = ways.first() else return cure
  proof one_after_the_other(cure, way, job)
  cure + way
}

fn ways_to_afford(choice: Choice, job: Job, kept: List<Topic>) -> List<List<Change>> {
  proved require is_sound(after(:choose(choice), job))
  claim every way in result { frees(way, choice, job) } by { a_choice_can_wait(choice, way, job) }
  claim every way in result {
    every step in way { step is :choose(_) | :length(_) }
  }

  claim is_open(choice, job) or not result.is_empty()

  ways_to_fit(Change.choose(choice).applied_to(job), kept + [choice.topic()])
}

// The ways to give up earlier choices, so that a new frame or cloth can be used.
pub fn concessions_for(wanted: Change, job: Job) -> List<List<Change>> {
  claim wanted is :choose(_) or not result.is_empty()
  claim every way in result {
    is_sound(after_all(way, after(wanted, job))) and every step in way { step is :choose(_) }
  }

  menus = finish_menus(job, none)

  // The sure steps for a new frame or cloth are all choices of finish.
  prove wanted is :choose(_) or has_a_way_out(after(wanted, job), menus, wanted)
  cures(wanted.applied_to(job), menus)
}

// Ends the first conflict with one change from one of the menus, and the rest from the others.
// It gives the shortest cure that begins with each menu, unless a part of that would do.
fn cures(job: Job, menus: [List<Change>]) -> List<List<Change>> {
  claim every cure in result { is_a_cure(cure, job, menus) }
  claim every wanted: Change {
    if has_a_way_out(job, menus, wanted) { not result.is_empty() }
  }

  found = conflicts_in(job)
  first = found.first() else return [[]]
  var best = List<List<Change>>()
  for done, menu in menus {
    invariant every cure in best { is_a_cure(cure, job, menus) }
    invariant every wanted: Change {
      if has_a_way_out(job, menus, wanted) and is_offered(sure_step(first, wanted), menus[..done]) {
        not best.is_empty()
      }
    }

    if cure_from_menu(menu, first, job, menus) is some(shortest) { best.push(shortest) }
  }

  prove every wanted: Change {
    if has_a_way_out(job, menus, wanted) { is_offered(sure_step(first, wanted), menus) }
  } by {
    way_out.a_sure_step_is_offered(first, wanted, job, menus)
  }

  without_detours(best.sorted_by(it => it.size))
}

// A later step may end the first conflict too. Such a cure has all of a shorter one, and more.
fn without_detours(shortest_first: [List<Change>]) -> List<List<Change>> {
  claim every cure in result { shortest_first.has(cure) }
  claim result.is_empty() == shortest_first.is_empty()

  var kept = List<List<Change>>()
  for cure in shortest_first {
    if not kept.any(shorter => shorter.all(step => cure.has(step))) { kept.push(cure) }
  }

  kept
}

// The shortest cure that begins by ending this conflict with a step from this menu.
fn cure_from_menu(
  menu: List<Change>,
  conflict: Conflict,
  job: Job,
  menus: [List<Change>],
) -> List<Change>? {
  proved require menus.has(menu)
  claim if result is some(cure) { is_a_cure(cure, job, menus) }
  claim every wanted: Change {
    if has_a_way_out(job, menus, wanted) and menu.has(sure_step(conflict, wanted)) {
      result is not none
    }
  }

  others = menus.filter(it => it != menu)
  var options = List<List<Change>>()
  for done, step in menu {
    invariant every cure in options { is_a_cure(cure, job, menus) }
    invariant every wanted: Change {
      if has_a_way_out(job, menus, wanted) and menu[..done].has(sure_step(conflict, wanted)) {
        not options.is_empty()
      }
    }

    prove every wanted: Change {
      if has_a_way_out(job, menus, wanted) and step == sure_step(conflict, wanted) {
        has_a_way_out(after(step, job), others, wanted) and not conflict.is_in(after(step, job))
      }
    } by {
      way_out.a_sure_step_ends_its_conflict(conflict, wanted, job)
      way_out.a_sure_step_keeps_the_way_out(conflict, wanted, job, menu, menus)
    }

    if cure_from(step, conflict, job, others) is some(cure) { options.push(cure) }
  }

  options.min_by(it => it.size)
}

spec fn is_a_cure(cure: [Change], job: Job, menus: [List<Change>]) -> Bool {
  is_sound(after_all(cure, job)) and every step in cure { is_offered(step, menus) }
}

// The shortest cure that begins with this step, if the step ends this conflict.
fn cure_from(step: Change, conflict: Conflict, job: Job, others: [List<Change>]) -> List<Change>? {
  claim if result is some(cure) {
    is_sound(after_all(cure, job)) and every it in cure { it == step or is_offered(it, others) }
  }

  claim every wanted: Change {
    if has_a_way_out(after(step, job), others, wanted) and not conflict.is_in(after(step, job)) {
      result is not none
    }
  }

  next = step.applied_to(job)
  if conflict.is_in(next) { return none }
  ways = cures(next, others)
  rest = try ways.first()
  proof one_after_the_other([step], rest, job)
  [step] + rest
}

// For each topic but one, its other choices, beginning with the most like the present one.
fn finish_menus(job: Job, kept: Topic?) -> List<List<Change>> {
  claim every menu in result { is_about_one_thing(menu) }
  claim every choice: Choice {
    kept == choice.topic() or choice.is_in(job.finish) or is_offered(:choose(choice), result)
  }

  claim every menu in result {
    every step in menu { step is :choose(choice) and kept != choice.topic() }
  }

  Topic.all.filter(topic => kept != topic).map(topic => other_choices(topic, job))
}

fn other_choices(topic: Topic, job: Job) -> List<Change> {
  claim every step in result { step is :choose(choice) and choice.topic() == topic }
  claim every choice: Choice {
    choice.topic() != topic or choice.is_in(job.finish) or result.has(:choose(choice))
  }

  choices = topic.choices()
  at = choices.find(topic.chosen_in(job.finish)) else panic("a topic lists all its choices")
  (choices[at + 1..] + choices[..at].reversed()).map(it => Change.choose(it))
}

// These go up in whole centimeters, so the first that will do is the least.
fn wider_plain_cloths(job: Job) -> List<Change> {
  claim every step in result { step is :plain_width(_) }
  claim job.plain_width >= ample_plain_width or result.has(:plain_width(ample_plain_width))

  var steps = List<Change>()
  for centimeters in job.plain_width / 10 + 1..=ample_plain_width / 10 {
    steps.push(:plain_width(10 * centimeters))
  }

  steps
}

// The chosen frame isn't among them, since that would only throw away its measurements.
fn other_frames(job: Job) -> List<Change> {
  claim every step in result { step is :frame(frame) and frame != job.frame }
  claim every frame: Frame { frame == job.frame or result.has(:frame(frame)) }

  Frame.all
    .filter(it => it != job.frame)
    .sorted_by(it => (Int(it) - Int(job.frame)).abs())
    .map(it => Change.frame(it))
}

fn other_cloths(job: Job) -> List<Change> {
  if job.cloth.pattern == :plain {
    [:sample(:linen), :sample(:rosette)]
  } else {
    [:sample(:rosette)]
  }
}
