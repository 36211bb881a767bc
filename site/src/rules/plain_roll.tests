// Tests of the plain roll, which compare it with the shortest that a slow search finds.
import ./cloth { Sample }
import ./finish { Cushions, Finish, Piping, Source }
import ./frame { Frame }
import ./jobs { DrawnJob, chair_at, job_of, made_sound }
import ./plan { plan_for }

// The room that a piece takes on the roll.
data Blank { across: Int, along: Int }

fn orders_of(count: Int) -> List<List<Int>> {
  if count == 0 { return [[]] }
  orders_of(count - 1)
    .flat_map(order => List.filled_by(count, at => order[..at] + [count - 1] + order[at..]))
}

// Any placing can be described by two orders of its pieces. One that's earlier in both lies beside
// the other, and one that's earlier only in the first lies before it. This tries every such pair.
fn shortest_placing(blanks: [Blank], width: Int) -> Int? {
  var shortest: Int? = none
  for first in orders_of(blanks.size) {
    for rank in orders_of(blanks.size) {
      var fars = List<Int>(), ends = List<Int>()
      for i, piece in first {
        var near = 0, start = 0
        for j in 0..i {
          if rank[j] < rank[i] { near = max(near, fars[j]) } else { start = max(start, ends[j]) }
        }

        fars.push(near + blanks[piece].across)
        ends.push(start + blanks[piece].along)
      }

      length = ends.max() else 0
      if fars.all(far => far <= width) { shortest = min(length, shortest else length) }
    }
  }

  shortest
}

// More than two chairs have only their backs in plain cloth, and equal pieces lie best in rows.
fn shortest_for(one_chair: [Blank], job: Job) -> Int? {
  if job.chairs <= 2 {
    return shortest_placing(one_chair.flat_map(it => List.filled(job.chairs, it)), job.plain_width)
  }

  abreast = job.plain_width / one_chair[0].across
  if abreast == 0 { none } else { job.chairs.ceil_div(abreast) * one_chair[0].along }
}

fn expect_the_least(job: Job) {
  var turnings: List<List<Blank>> = [[]]
  for panel in panels_for(job) {
    if panel.part != :outside_back and (panel.part != :seat or job.finish.platform == :own) {
      continue
    }

    (wide, high) = (panel.width + 30, panel.height + 30)
    either_way = [Blank { across: wide, along: high }, Blank { across: high, along: wide }]
    turnings = turnings.flat_map(others => either_way.map(blank => others + [blank]))
  }

  expect turnings.filter_map(it => shortest_for(it, job)).min() == plan_for(job).plain.length
}

const all_plain = Finish { cushions: :seat, outside_back: :plain, platform: :plain }

test "without piping, any job's plain roll is the shortest that there is" (drawn: DrawnJob) {
  set_time_limit(120s)
  job = made_sound(DrawnJob { ..drawn, cloth: Sample.linen.cloth(9000), finish: all_plain }.job())
  expect_the_least(job)
}

test "one or two chairs' plain roll is the shortest, at every fifth centimeter of width" {
  set_time_limit(120s)
  frame = each(Frame.slipper, Frame.wing, Frame.settee)
  measured = each(
    none,
    some(chair_at(frame, [0, 1000, 0, 0, 0, 0])),
    some(chair_at(frame, [100, 0, 1000, 1000, 0, 0])),
  )
  usual = Job {
    frame,
    cloth: Sample.linen.cloth(9000),
    finish: all_plain,
    measured,
    chairs: each(1, 2),
  }

  for plain_width in 750..=3200 by 50 {
    job = Job { ..usual, plain_width }
    if fits_plain_cloth(job) { expect_the_least(job) }
  }
}

test "plain cloth takes its panels off the customer's roll" {
  finish = Finish { cushions: :seat, outside_back: :plain, platform: :plain, piping: :contrast }
  plan = plan_for(job_of(:club, :tulip, finish))
  expect plan.plain.cuts.map(cut => cut.piece.number).sorted() == [2, 4, 11]
  expect not plan.own.cuts.any(cut => cut.piece.number is 2 | 4 | 11)
}

test "a plain panel is left upright if the piping then fits beside it" {
  // As cut, the outside back is 77 cm wide and 97 cm high, and the piping's square is 58 cm.
  finish = Finish { outside_back: :plain, piping: :contrast }
  expect plan_for(job_of(:wing, :tulip, finish)).plain.length == 970
}

test "the plain roll never takes more than its pieces would if they all lay one way" {
  finish = Finish {
    cushions: each(Cushions.all),
    piping: each(Piping.unpiped, Piping.contrast),
    outside_back: each(Source.all),
    platform: each(Source.all),
  }

  job = Job { ..job_of(each(Frame.all), :linen, finish), plain_width: each(900, 1220, 1400, 3200) }
  plain = plan_for(job).plain
  expect plain.joins() == 0
  for heading in Heading.all {
    pieces = plain.cuts.map(cut => Piece { ..cut.piece, heading })
    if not pieces.all(piece => piece.can_be_cut_from(job.plain_cloth())) { continue }
    expect plain.length <= lay_out(job.plain_cloth(), pieces).length
  }
}

test "the plain roll is laid out at the job's width, and the customer's is the same at any" {
  (frame, chairs, plain_width, length) = each(
    (Frame.wing, 1, 970, 770),
    (Frame.wing, 1, 969, 970),
    (Frame.dining, 6, 1220, 1980),
    (Frame.dining, 6, 1500, 1320),
    (Frame.settee, 1, 1629, 1630),
    (Frame.settee, 1, 1630, 810),
  )

  usual = Job { ..job_of(frame, :linen, Finish { outside_back: :plain }), chairs }
  plan = plan_for(Job { ..usual, plain_width })
  expect plan.plain.length == length and plan.plain.cloth.width == plain_width
  expect plan.own.cuts == plan_for(usual).own.cuts
}
