// Tests that a cutting layout can be read. They measure it in Chromium.
import test_tabs { BrowserTab, css, open_tab }
import ./helpers { open_saved }
import ./rules/cloth { Cloth, Sample }
import ./rules/finish { Finish }
import ./rules/job { Job }
import ./rules/jobs { chair_at, job_from_seed }

with test_tabs

const long_job = Job {
  frame: :settee,
  cloth: Sample.tulip.cloth(22_000),
  finish: Finish {
    cushions: :seat_and_back,
    skirt: :box_pleat,
    piping: :straight,
    motif: :everywhere,
  },
}

// Inside a centimeter's margins, A4 is 718 pixels wide.
fn expect_tags_readable(job: Job) {
  tab = open_saved(job)
  expect Set.of(tab.texts(css(".tag"))) == Set.of(tab.texts(css("#cutting-list td b")))
  for (width, is_printed) in [(1440, false), (718, true)] {
    tab.resize(width, 900)
    tab.set_printing(is_printed)
    boxes = tab.bounding_boxes(css(".tag"))
    expect boxes.all(box => min(box.width, box.height) >= 10.0)
    for i, box in boxes { expect boxes[..i].filter(other => other.overlaps(box)) == [] }
  }
}

test "no tag covers another on a long layout, on screen or on paper" {
  set_time_limit(120s)
  expect_tags_readable(long_job)
}

test "no tag covers another for a random job, or on the narrowest and the widest cloth" {
  set_time_limit(120s)
  narrowest = Cloth { ..long_job.cloth, width: 750, repeat_along: 1500, repeat_across: 699 }
  widest = Cloth { ..long_job.cloth, width: 3200 }
  extremes = [narrowest, widest].map(cloth => Job { ..long_job, cloth })
  expect_tags_readable(each(List.filled_by(10, job_from_seed) + extremes))
}

test "no tag covers another for two of the largest settees, or eight of the smallest chairs" {
  set_time_limit(120s)
  finish = Finish { ..long_job.finish, motif: :centered, run: :either, outside_back: :plain }
  (cloth, measured) = (Sample.rosette.cloth(5000), chair_at(:settee, [1000; 6]))
  settees = Job { frame: :settee, cloth, finish, measured, chairs: 2 }
  dining = Job {
    frame: :dining,
    cloth: Sample.linen.cloth(900_000),
    finish: Finish { skirt: :kick_pleat, piping: :straight },
    measured: chair_at(:dining, [0; 6]),
    chairs: 8,
  }

  expect_tags_readable(each(settees, dining))
}

fn expect_lengths_whole(tab: BrowserTab, width: Int) {
  tab.resize(width, 800)
  frame = tab.bounding_box(css("#own-roll .table-top"))
  lengths = tab.bounding_boxes(css(".dimension text"))
  expect not lengths.is_empty()
  for box in lengths {
    expect frame.x <= box.x and box.x + box.width <= frame.x + frame.width
  }
}

test "the length over the first job's layout is whole on a phone" {
  set_time_limit(120s)
  expect_lengths_whole(open_tab("/"), 390)
}

test "the length over each roll of a random job is whole in any narrow window" {
  set_time_limit(120s)
  tab = open_saved(job_from_seed(each(0..5)))
  for width in [320, 390, 430, 700, 701] { expect_lengths_whole(tab, width) }
}
