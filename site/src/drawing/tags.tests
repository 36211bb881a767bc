import ../rules/cloth { Cloth, Sample }
import ../rules/finish { Finish, Source }
import ../rules/job { Job }
import ../rules/jobs { DrawnJob, chair_at, drawn_from_seed, made_sound }
import ../rules/piece { Piece }
import ../rules/plan { plan_for }
import ./stretches { span_for, stretches_of }

// The radii of the tags that are under the usual least of 6, in tenths of the lettering's height.
// It also checks that no tag covers another.
fn small_tags(job: Job) -> List<Int> {
  planned = plan_for(job)
  var small = List<Int>()
  for (laid, brought) in [
    (planned.own, Int(job.cloth.length)),
    (planned.plain, planned.plain.length),
  ] {
    span = span_for(laid, brought)
    em = span / 80
    for stretch in stretches_of(laid, span) {
      tags = tags_in(stretch, laid.cuts, em)
      for i, tag in tags {
        expect is_clear_of(tag, tags[..i])
        tenths = [1, 2, 3, 4, 5, 6].count(it => tag.radius >= em * it / 10)
        if tenths < 6 { small.push(tenths) }
      }
    }
  }

  small
}

fn expect_readable_tags(job: Job, tenths: Int) { expect small_tags(job).all(it => it >= tenths) }

fn piped(job: Job) -> Job {
  made_sound(Job { ..job, finish: Finish { ..job.finish, piping: :straight } })
}

test "no tag is squeezed to a speck on any cloth, even among strips of piping" (drawn: DrawnJob) {
  expect_readable_tags(piped(drawn.job()), 4)
}

fn on_its_sample(drawn: DrawnJob) -> Job {
  piped(Job { ..drawn.job(), cloth: drawn.cloth.look.cloth(drawn.cloth.length) })
}

test "every tag is large enough to read, for 2,000 fixed jobs on the sample cloths" {
  set_time_limit(120s)
  expect_readable_tags(on_its_sample(drawn_from_seed(each(0..2000))), 6)
}

// README.md allows a rare job tags that are a sixth under the usual least size, and a still rarer
// job one tag that's a third under.
test "no tag on a sample cloth is smaller than README.md allows" (drawn: DrawnJob) {
  expect small_tags(on_its_sample(drawn)).filter(tenths => tenths < 5) is [] | [4]
}

test "a low settee with kick pleats is a rare job that has one tag a third too small" {
  finish = Finish { back: :buttoned, skirt: :kick_pleat, piping: :straight }
  measured = chair_at(:settee, [130, 0, 0, 0, 0, 850])
  job = Job { frame: :settee, cloth: Sample.linen.cloth(100), finish, measured }
  expect small_tags(job).filter(tenths => tenths < 5) == [4]
}

test "every tag can be read on a cloth so narrow that its panels are joined with slivers" {
  set_time_limit(120s)
  cloth = Cloth { ..Sample.tulip.cloth(5000), width: 750, repeat_across: each(640..=720) }
  finish = Finish { cushions: :seat_and_back, skirt: :box_pleat, piping: :straight }
  expect_readable_tags(Job { frame: :settee, cloth, finish }, 6)
}

test "every tag can be read on the smallest dining chair, whose borders are hardly higher" {
  finish = Finish { skirt: :box_pleat, piping: :straight, outside_back: :plain }
  measured = chair_at(:dining, [0; 6])
  expect_readable_tags(
    Job { frame: :dining, cloth: Sample.ticking.cloth(100), finish, measured },
    6,
  )
}

test "every tag can be read on small dining chairs, whose skirts' slivers lie among piping" {
  finish = Finish { motif: :everywhere, skirt: :box_pleat, piping: :straight, outside_back: :plain }
  (cloth, measured) = (Sample.ticking.cloth(100), chair_at(:dining, [0, 3, 0, 0, 0, 0]))
  expect_readable_tags(Job { frame: :dining, cloth, finish, measured, chairs: 5 }, 6)
}

fn cut_at(start: Int, near: Int, width: Int, height: Int) -> Cut {
  area = Area { start, end: start + height + 30, near, far: near + width + 30 }
  Cut { piece: Piece { number: 1, width, height }, heading: :upright, area }
}

const first_stretch = Stretch { start: 0, end: 6300 }

test "only strips that lie side by side share a tag" {
  strips = [(0, 0), (0, 40), (0, 80), (900, 0), (0, 400)].map(
    ((start, near)) => cut_at(start, near, 10, 870)
  )
  facings = [cut_at(0, 120, 110, 870), cut_at(0, 260, 110, 870)]
  expect bundled(strips + facings).map(it => (it.area.start, it.area.near, it.area.far))
    == [(0, 0, 120), (900, 0, 40), (0, 400, 440), (0, 120, 260), (0, 260, 400)]
}

test "a row of small pieces leaves room for the tag of a strip beside them" {
  row = List.filled_by(5, i => cut_at(200 * i, 0, 135, 170))
  tags = tags_in(first_stretch, row + [cut_at(0, 165, 10, 870)], 80)
  expect tags.all(tag => tag.radius >= 40)
}

test "the tag of a boxing that's run sideways slides clear of a strip's, and stays as large" {
  finish = Finish {
    run: :sideways,
    cushions: :seat_and_back,
    piping: :straight,
    outside_back: each(Source.all),
    platform: each(Source.all),
  }

  expect_readable_tags(Job { frame: :club, cloth: Sample.linen.cloth(9000), finish }, 6)
}
