import ./jobs { DrawnJob, Spare, job_of, made_sound, with_spare }

test "every way to fit a short cloth does fit it" (drawn: DrawnJob, spare: Spare) {
  set_time_limit(120s)
  job = with_spare(made_sound(drawn.job()), spare)
  if fits(job) { return }
  ways = ways_to_make_do(job)
  expect not ways.is_empty()
  for way in ways {
    expect is_sound(apply_all(way, job)) and fits(apply_all(way, job))
  }
}

test "a cloth that's just enough for a barest finish is offered a finish, with no needless step" (
  drawn: DrawnJob,
  keeps_a_cushion: Bool,
) {
  set_time_limit(120s)
  grand = made_sound(drawn.job())
  var finish = Finish { run: grand.finish.run, outside_back: :plain }
  if grand.finish.piping != :unpiped { finish.piping = :contrast }
  if keeps_a_cushion and grand.finish.cushions != :tight {
    (finish.cushions, finish.platform) = (:seat, :plain)
  }

  if not is_sound(Job { ..grand, finish }) { return }
  job = Change.length(length_needed(Job { ..grand, finish })).applied_to(grand)
  if fits(job) { return }
  way = ways_to_make_do(job)[0]
  expect way.all(step => step is :choose(_)) and fits(apply_all(way, job))
  for step in way {
    without = apply_all(way.filter(it => it != step), job)
    expect not (is_sound(without) and fits(without))
  }
}

test "a way to make do leaves out a change that's only needed with another that's left out" {
  finish = Finish { back: :buttoned, skirt: :box_pleat, piping: :bias }
  job = Change.length(1665).applied_to(job_of(:slipper, :rosette, finish))
  expect ways_to_make_do(job)[0] == [:choose(:outside_back(:plain)), :choose(:skirt(:bare))]
}

test "the quoted length is always enough, and a millimeter less never is" (drawn: DrawnJob) {
  job = made_sound(drawn.job())
  expect fits(with_spare(job, 0)) and not fits(with_spare(job, -1))
}
