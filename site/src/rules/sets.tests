import ./cloth { Cloth, Sample }
import ./finish { Finish }
import ./frame { Frame }
import ./jobs { DrawnJob, chair_at, made_sound }
import ./layout { Layout }

// Each piece's number, which of a pair, section, size and heading.
fn cut_for(chair: Int, laid: Layout) -> List<(Int, Int, Int, Int, Int, Int)> {
  laid.cuts
    .filter(cut => cut.piece.chair == chair)
    .map(cut => {
      piece = cut.piece
      (piece.number, piece.twin, piece.section else 0, piece.width, piece.height, Int(cut.heading))
    })
    .sorted()
}

fn expect_a_fair_set(job: Job) {
  (set, one) = (plan_for(job), plan_for(job.alone()))
  expect set.panels == one.panels
  repeat = job.cloth.step_along()
  expect set.own.length <= job.chairs * ((one.own.length + repeat - 1) / repeat * repeat)
  expect set.plain.length <= job.chairs * one.plain.length
  expect set.plain.cuts.size == job.chairs * one.plain.cuts.size
  for chair in 0..job.chairs {
    expect cut_for(chair, set.own) == cut_for(0, set.own)
    expect cut_for(chair, set.plain) == cut_for(0, set.plain)
  }

  expect job.finish.run == :either or cut_for(0, set.own) == cut_for(0, one.own)
}

test "a set's chairs are cut alike, from no more than they'd take one by one" (drawn: DrawnJob) {
  set_time_limit(120s)
  expect_a_fair_set(made_sound(drawn.job()))

  // Few drawn cloths can turn, so each is also tried as one that can.
  cloth = Cloth { ..drawn.cloth, pattern: :all_over, has_nap: false }
  finish = Finish { ..drawn.finish, run: :either }
  expect_a_fair_set(made_sound(Job { ..drawn.job(), cloth, finish }))
}

test "six dining chairs in cut velvet take less than six times one" {
  one = Job {
    frame: :dining,
    cloth: Sample.damask.cloth(9000),
    finish: Finish { motif: :centered },
  }

  expect length_needed(one) == 2605 and length_needed(Job { ..one, chairs: 6 }) <= 14_000
}

test "the largest sets on the most wasteful cloth take a length that can be entered" {
  set_time_limit(120s)
  frame = each(Frame.dining, Frame.settee)
  cloth = Cloth { ..Sample.tulip.cloth(100), width: 750, repeat_along: 1500, repeat_across: 361 }
  finish = Finish {
    motif: :everywhere,
    cushions: :seat_and_back,
    skirt: :box_pleat,
    piping: :straight,
  }

  measured = chair_at(frame, [1000; 6])
  job = made_sound(Job { frame, cloth, finish, measured, chairs: frame.largest_set() })
  expect_a_fair_set(job)
  expect length_needed(job) <= 1_000_000
}
