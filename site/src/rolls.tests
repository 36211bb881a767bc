// The claims stop at the plan. These tests read both rolls back, to see that the page shows it.
import test_tabs { BrowserTab, css }
import ./helpers {
  Drawn, DrawnTag, Row, figures, listed, open_saved, outlines, plain_rows, rectangle, tags_on,
}
import ./rules/cloth { Cloth, Sample }
import ./rules/finish { Finish }
import ./rules/frame { Frame }
import ./rules/job { Job }
import ./rules/jobs { chair_at, job_from_seed, made_sound }
import ./rules/layout { Cut, Layout }
import ./rules/plan { plan_for }
import ./rules/units { cm, in_cm, in_meters }

with test_tabs

test "the plain roll is drawn and listed as it was worked out by hand" {
  finish = Finish { outside_back: :plain, piping: :contrast }
  tab = open_saved(Job { frame: :wing, cloth: Sample.ticking.cloth(9000), finish })

  // As cut, the outside back is 77 cm wide and 97 cm high, and the piping's square is 58 cm.
  expect outlines(tab, "#plain-roll", "cut") == [
    Drawn { x: 0, y: 0, width: 580, height: 580 },
    Drawn { x: 580, y: 0, width: 770, height: 970 },
  ]
  expect rectangle(tab, "#plain-roll .cloth") == Drawn { x: 0, y: 0, width: 1400, height: 970 }
  expect figures(tab)[3] == "0.97 m"
  expect plain_rows(tab) == [
    Row("2", "Outside back", "77", "97", "0", "58", "plain cloth"),
    Row("12", "Piping", "58", "58", "0", "0", "plain cloth, cut into 4 cm strips at 45°"),
  ]
}

test "the page shows the plan of each frame, with all the plain cloth that it can have" {
  set_time_limit(120s)
  finish = Finish {
    cushions: :seat,
    outside_back: :plain,
    platform: :plain,
    piping: :contrast,
    run: :either,
  }

  cloth = Cloth { ..Sample.linen.cloth(3000), width: 1200 }
  plain_width = each(830, 1400, 3200)
  expect_plan_shown(made_sound(Job { frame: each(Frame.all), cloth, finish, plain_width }))
}

test "the page shows the plan of a random job, for each frame in each kind of pattern" {
  set_time_limit(120s)
  expect_plan_shown(job_from_seed(each(0..20)))
}

test "the page shows the plan of a measured set, on both rolls" {
  set_time_limit(120s)
  (frame, chairs) = each((Frame.dining, 3), (Frame.club, 2))
  finish = Finish { outside_back: :plain, piping: :contrast, run: :either, motif: :centered }
  measured = chair_at(frame, [731, 217, 409, 55, 600, 333])
  expect_plan_shown(Job { frame, cloth: Sample.rosette.cloth(6000), finish, measured, chairs })
}

fn expect_plan_shown(job: Job) {
  (tab, planned) = (open_saved(job), plan_for(job))
  (needed, brought) = (planned.own.length, Int(job.cloth.length))
  expect tab.texts(css(".stamp")) == [if needed <= brought { "Enough cloth" } else { "Not enough" }]

  var lengths: List<Int> = [needed, brought, (brought - needed).abs()]
  expect_roll_shown(tab, "#own-roll", planned.own)
  if planned.plain.cuts.is_empty() {
    expect tab.count(css("#plain-roll")) == 0
  } else {
    expect_roll_shown(tab, "#plain-roll", planned.plain)
    lengths.push(planned.plain.length)
  }

  expect figures(tab) == lengths.map(length => "{in_meters(length)} m")

  expect_pattern_placed(tab, job.cloth)

  rows = listed(tab)
  expect_listed(rows.filter(row => not row.is_plain()), planned.own)
  expect_listed(rows.filter(row => row.is_plain()), planned.plain)
}

fn expect_roll_shown(tab: BrowserTab, roll: Str, laid: Layout) {
  expect tab.count(css("{roll} .cloth[width='{laid.cloth.width}']"))
    == tab.count(css("{roll} .stretch"))
  expect tab.texts(css("{roll} .dimension text")) == ["{in_meters(laid.length)} m"]

  (cuts, seams) = (outlines(tab, roll, "cut"), outlines(tab, roll, "seam"))
  tags = tags_on(tab, roll, cuts)
  expect cuts.size == laid.cuts.size and seams.size == cuts.size
  for cut in laid.cuts {
    at = cuts.find(inside(cut, 0)) else panic("piece {tag_of(cut)} isn't drawn")
    expect seams[at] == inside(cut, 15)
    expect tags[at] == [DrawnTag { label: tag_of(cut), is_upright: cut.heading == :upright }]
  }

  expect tab.has_text(css("{roll} figcaption"), "The nap smooths") == laid.cloth.has_nap
}

// Wherever the layout relies on the pattern's place, the fields and the caption both say so.
fn expect_pattern_placed(tab: BrowserTab, cloth: Cloth) {
  (fields, caption) = (css(".measures"), css("#own-roll figcaption"))
  (has_columns, has_rows) = (cloth.pattern != :plain, cloth.pattern is :all_over | :upright)
  (across, along) = (cm(cloth.width / 2), cm(cloth.repeat_along / 2))
  expect tab.has_text(fields, "in the middle") == has_columns
  expect tab.has_text(caption, "has to be {across} from the edge") == has_columns
  expect tab.has_text(fields, "length from {along} before") == has_rows
  expect tab.has_text(caption, "zero {along} before") == has_rows
}

fn expect_listed(rows: [Row], laid: Layout) {
  expect rows.size == laid.cuts.size
  for cut in laid.cuts {
    expect 1 == rows.count(row => {
      row.tag == tag_of(cut)
        and row.width == in_cm(cut.piece.width + 30)
        and row.height == in_cm(cut.piece.height + 30)
        and row.from_end == in_cm(cut.area.start)
        and row.from_edge == in_cm(cut.area.near)
        and row.is_sideways() == (cut.heading == :sideways)
    })
  }
}

fn inside(cut: Cut, inset: Int) -> Drawn {
  (x, y) = (cut.area.near + inset, cut.area.start + inset)
  Drawn { x, y, width: cut.area.far - inset - x, height: cut.area.end - inset - y }
}

fn tag_of(cut: Cut) -> Text {
  place = cut.piece.section else return "{cut.piece.number}"
  "{cut.piece.number}{"abcdefghijklmnopqrstuvwxyz"[place..place + 1]}"
}
