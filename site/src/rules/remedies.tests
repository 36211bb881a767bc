import ./cloth { Cloth, Sample }
import ./economies { fits }
import ./finish { Back, Cushions, Finish, Motif, Source }
import ./jobs { DrawnJob, Spare, chair_at, job_of, made_sound, with_spare }

fn expect_working_remedies(job: Job) {
  for choice in Topic.all.flat_map(topic => topic.choices()) {
    if obstacle_to(choice, job) is none { continue }
    remedies = remedies_for(choice, job)
    expect not remedies.is_empty() and not choice.is_in(job.finish)
    for remedy in remedies {
      expect not remedy.is_empty() and remedy.all(it => it.topic() != choice.topic())
      before = apply_all(remedy, job)
      after = Change.choose(choice).applied_to(before)
      expect is_sound(after)
      expect after.frame != job.frame
        or (after.measured, after.chairs) == (job.measured, job.chairs)
      expect fits(after) or obstacle_to(choice, before) is none
    }
  }
}

test "every unavailable option has a remedy, and each remedy frees it" (
  drawn: DrawnJob,
  spare: Spare,
) {
  set_time_limit(120s)
  expect_working_remedies(with_spare(made_sound(drawn.job()), spare))
}

test "every closed option has a working remedy on the most wasteful cloth there could be" {
  cloth = Cloth {
    look: :tulip,
    width: 750,
    length: 100,
    pattern: :upright,
    repeat_along: 1500,
    repeat_across: 361,
  }

  finish = Finish { motif: :everywhere, cushions: :seat_and_back, skirt: :box_pleat }
  expect_working_remedies(Job { frame: :settee, cloth, finish })
}

test "every closed option has a working remedy on each largest chair, in the narrowest cloth" {
  frame = each(Frame.all)
  cloth = Cloth { ..Sample.rosette.cloth(1_000_000), width: 750, repeat_across: 720 }
  finish = each(Finish {}, Finish { back: :buttoned }, Finish { motif: :everywhere })
  expect_working_remedies(made_sound(Job {
    frame,
    cloth,
    finish,
    measured: chair_at(frame, [1000; 6]),
  }))
}

test "a wider cloth is the remedy if no one change lets a tall back run sideways" {
  // Buttoned, this back is cut 146 cm high, which is too much for any sample.
  cloth = Cloth { ..Sample.linen.cloth(30_000), width: 753 }
  measured = chair_at(:club, [1000; 6])
  job = Job { frame: :club, cloth, finish: Finish { back: :buttoned }, measured }
  expect remedies_for(:run(:sideways), job) == [[:width(1460)]]
}

test "the first remedy for a plain panel that won't fit is the least width that will do" {
  // As cut, this outside back is 77.3 by 97 cm.
  job = Change.measure(:width, 543).applied_to(job_of(:wing, :linen, Finish {}))
  expect remedies_for(:outside_back(:plain), Job { ..job, plain_width: each(750, 770, 772) })
    == [[:plain_width(780)], [:frame(:slipper)]]

  largest = Job { ..job_of(:settee, :linen, Finish {}), measured: chair_at(:settee, [1000; 6]) }
  narrow = Job { ..largest, plain_width: 750 }
  expect remedies_for(:outside_back(:plain), narrow)[0] == [:plain_width(1360)]
  expect remedies_for(:platform(:plain), narrow)[0]
    == [:choose(:cushions(:seat)), :plain_width(930)]
}

test "on narrow plain cloth, every remedy frees its option, and has no needless step" {
  set_time_limit(120s)
  frame = each(Frame.all)
  finish = Finish { cushions: :seat, outside_back: each(Source.all), platform: each(Source.all) }
  measured = each(none, some(chair_at(frame, [1000; 6])))
  job = made_sound(Job {
    ..job_of(frame, :rosette, finish),
    measured,
    plain_width: each(750, 780, 950),
  })

  expect_working_remedies(with_spare(job, 0))
  expect_no_needless_steps(job)
}

test "any frame or cloth can be had by giving up only choices that conflict" (
  drawn: DrawnJob,
  wanted: Change,
) {
  job = made_sound(drawn.job())
  if wanted is :choose(_) { return }
  ways = concessions_for(wanted, job)
  expect not ways.is_empty()
  for way in ways {
    expect is_sound(apply_all(way, wanted.applied_to(job)))
    for step in way {
      expect not is_sound(apply_all(way.filter(it => it != step), wanted.applied_to(job)))
    }
  }
}

test "an option's only remedy isn't more cloth, when a barest finish would fit with it" {
  finish = Finish { motif: :centered, cushions: :seat }
  job = job_of(:wing, :tulip, finish)
  barest = Finish { outside_back: :plain, piping: :bias }
  short = Change.length(length_needed(Job { ..job, finish: barest })).applied_to(job)
  expect remedies_for(:piping(:bias), short)[0].all(step => step is :choose(_))
}

test "an option is available down to the last millimeter" {
  job = job_of(:club, :tulip, Finish {})
  needed = length_needed(Job { ..job, finish: Finish { skirt: :box_pleat } })
  expect obstacle_to(:skirt(:box_pleat), Change.length(needed).applied_to(job)) is none
  expect obstacle_to(:skirt(:box_pleat), Change.length(needed - 1).applied_to(job))
    == :too_little_cloth(needed)
}

test "a conflict is cured by the nearest change" {
  expect remedies_for(:run(:sideways), job_of(:settee, :damask, Finish {})) == [[:sample(:rosette)]]
  expect remedies_for(:run(:sideways), job_of(:settee, :velvet, Finish {})) == [[:sample(:linen)]]
  expect remedies_for(:skirt(:kick_pleat), job_of(:wing, :linen, Finish {})) == [[:frame(:club)]]

  grand = job_of(:club, :tulip, Finish { motif: :centered, cushions: :seat_and_back })
  expect remedies_for(:back(:buttoned), grand)
    == [[:choose(:motif(:as_it_falls)), :choose(:cushions(:seat))]]

  piped = job_of(:club, :linen, Finish { skirt: :box_pleat, piping: :straight })
  expect concessions_for(:frame(:wing), piped)
    == [[:choose(:skirt(:bare)), :choose(:piping(:bias))]]
  expect concessions_for(:nap(true), piped) == [[:choose(:skirt(:kick_pleat))]]
}

test "buttoning doesn't cost the run or the frame, when giving up the motif is enough" {
  // Buttoned and centered, the back would also be too tall to run sideways on this cloth.
  var job = job_of(:club, :rosette, Finish { run: :sideways, motif: :centered })
  job.cloth.width = 920
  expect remedies_for(:back(:buttoned), job) == [[:choose(:motif(:as_it_falls))]]
}

// With cloth to spare, a step can only be there to end a conflict.
fn expect_no_needless_steps(job: Job) {
  ample = Change.length(1_000_000).applied_to(job)
  for choice in Topic.all.flat_map(topic => topic.choices()) {
    wanted = Change.choose(choice).applied_to(ample)
    if is_sound(wanted) { continue }
    for remedy in remedies_for(choice, ample) {
      for step in remedy {
        expect not is_sound(apply_all(remedy.filter(it => it != step), wanted))
      }
    }
  }
}

test "a conflict's remedy has no step that could be left out" (drawn: DrawnJob) {
  expect_no_needless_steps(made_sound(drawn.job()))
}

test "a remedy has no needless step on narrow cloth run sideways, where one can end two conflicts" {
  set_time_limit(120s)
  finish = Finish {
    run: :sideways,
    motif: each(Motif.all),
    back: each(Back.all),
    cushions: each(Cushions.all),
  }

  job = job_of(each(Frame.all), :rosette, finish)
  for width in 750..1300 by 10 {
    expect_no_needless_steps(made_sound(Change.width(width).applied_to(job)))
  }
}
