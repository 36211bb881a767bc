// Tests of the workshop's plain cloth: its width, and the length that it takes.
import test_tabs { BrowserTab, css, open_tab }
import ./helpers {
  Row, chosen, closed, enter, figures, is_asking, notes, offers, open_saved, plain_rows, printed,
  question, rectangle, rows_for, take_offer,
}
import ./rules/cloth { Sample }
import ./rules/finish { Finish }
import ./rules/frame { Frame }
import ./rules/job { Count, Job }
import ./rules/jobs { chair_at }

with test_tabs

const field = "Plain cloth width"

fn open_in_linen(frame: Frame, chairs: Count) -> BrowserTab {
  finish = Finish { outside_back: :plain }
  open_saved(Job { frame, cloth: Sample.linen.cloth(900_000), finish, chairs })
}

// Enters the width, and gives the length of the plain cloth that's then drawn at that width.
fn plain_length_at(tab: BrowserTab, mm: Int) -> Text {
  width = if mm % 10 == 0 { "{mm / 10}" } else { "{mm / 10}.{mm % 10}" }
  enter(tab, field, width)
  expect not is_asking(tab) and tab.value(field) == width
  expect rectangle(tab, "#plain-roll .cloth").width == mm
  expect tab.has_text(css("#plain-roll figcaption"), "plain cloth, {width}\u{a0}cm wide.")
  expect tab.texts(css("#plain-roll .dimension text")) == [figures(tab)[3]]
  figures(tab)[3]
}

test "the plain cloth's width can be entered before any is chosen, and its roll then follows it" {
  set_time_limit(120s)
  tab = open_tab("/")
  expect tab.value(field) == "140"
  enter(tab, field, "122")
  expect not is_asking(tab) and tab.count(css("#plain-roll")) == 0
  expect figures(tab) == ["5.03 m", "5.50 m", "0.47 m"]

  tab.click("Plain cloth behind")
  expect figures(tab)[3] == "0.77 m" and rectangle(tab, "#plain-roll .cloth").width == 1220
  for (mm, length) in [(1220, "0.77 m"), (970, "0.77 m"), (969, "0.97 m")] {
    expect plain_length_at(tab, mm) == length and figures(tab)[0] == "4.39 m"
    turned = if mm >= 970 { ", sideways" } else { "" }
    expect plain_rows(tab)
      == [Row("2", "Outside back", "77", "97", "0", "0", "plain cloth{turned}")]
  }
}

test "the outside back and the seat lie abreast once the plain cloth is wide enough" {
  set_time_limit(120s)
  tab = open_tab("/")
  for step in ["Plain cloth behind", "Plain cloth beneath"] { tab.click(step) }
  for (mm, length) in [(1400, "1.48 m"), (1370, "1.48 m"), (1540, "0.97 m"), (1680, "0.77 m")] {
    expect plain_length_at(tab, mm) == length and figures(tab)[0] == "4.005 m"
  }
}

test "a wing chair's plain back and seat lie abreast from 148 cm, and so do two chairs'" {
  set_time_limit(120s)
  tab = open_tab("/")
  for step in ["Plain cloth behind", "Plain cloth beneath"] { tab.click(step) }
  expect [1479, 1480, 1539, 1500].map(mm => plain_length_at(tab, mm))
    == ["1.48 m", "0.97 m", "0.97 m", "0.97 m"]
  enter(tab, "Number of chairs", "2")
  expect figures(tab)[3] == "1.94 m"
}

test "two wing chairs' plain backs and seats take the least that each width allows" {
  set_time_limit(120s)
  tab = open_tab("/")
  for step in ["Plain cloth behind", "Plain cloth beneath"] { tab.click(step) }
  enter(tab, "Number of chairs", "2")
  expect [770, 1420, 1540, 2450, 2960].map(mm => plain_length_at(tab, mm))
    == ["3.36 m", "2.31 m", "1.68 m", "1.42 m", "0.97 m"]
}

test "a club chair's plain back and seat lie abreast from 154 cm" {
  set_time_limit(120s)
  tab = open_tab("/")
  for step in ["Club chair", "Plain cloth behind", "Plain cloth beneath"] { tab.click(step) }
  expect [1539, 1540, 1560].map(mm => plain_length_at(tab, mm)) == ["1.54 m", "0.81 m", "0.79 m"]
}

test "six dining chairs' outside backs lie three abreast on 150 cm of plain cloth" {
  set_time_limit(120s)
  tab = open_in_linen(:dining, 6)
  for (mm, length) in [(1400, "1.50 m"), (1220, "1.98 m"), (1500, "1.32 m")] {
    expect plain_length_at(tab, mm) == length and figures(tab)[0] == "5.40 m"
  }

  // Each is this far from the end, and from the edge.
  expect plain_rows(tab).map(row => "{row.from_end} {row.from_edge}").sorted()
    == ["0 0", "0 100", "0 50", "66 0", "66 100", "66 50"]
}

test "a settee's outside back stands upright on plain cloth from 163 cm" {
  set_time_limit(120s)
  tab = open_in_linen(:settee, 1)
  expect [1400, 1629, 1630, 3200].map(mm => plain_length_at(tab, mm))
    == ["1.63 m", "1.63 m", "0.81 m", "0.81 m"]
}

test "the plain width outlasts a sample, a frame and a reload, and is undone, printed and reset" {
  set_time_limit(120s)
  tab = open_tab("/")
  expect not printed(tab).contains(field)
  tab.click("Plain cloth behind")
  enter(tab, field, "122")
  for tile in ["Rosette", "Club chair"] {
    tab.click(tile)
    expect not is_asking(tab) and tab.attribute(tile, "aria-pressed") == "true"
  }

  expect tab.value(field) == "122" and figures(tab)[3] == "0.79 m"
  enter(tab, field, "150")
  tab.click("Undo")
  expect tab.value(field) == "122"
  tab.reload()
  expect tab.value(field) == "122"
  expect printed(tab).ends_with("Plain cloth width 122 cm.")
  tab.click("Start over")
  expect tab.value(field) == "140"
}

test "a width that won't take a plain panel asks first, and then closes its option" {
  set_time_limit(120s)
  tab = open_tab("/")
  tab.click("Plain cloth behind")
  expect plain_length_at(tab, 770) == "0.97 m"
  reason = "Either way round, the outside back won’t fit plain cloth 76.9 cm wide."
  enter(tab, field, "76.9")
  expect question(tab) == ["Use plain cloth 76.9 cm wide?", reason]
  tab.click("Leave everything as it was")
  expect tab.value(field) == "77" and figures(tab)[3] == "0.97 m"

  enter(tab, field, "76.9")
  take_offer(tab, "Put the customer’s cloth on the outside back")
  expect tab.value(field) == "76.9" and tab.count(css("#plain-roll")) == 0
  expect notes(tab, "Plain cloth behind") == [reason, "To free it: Use plain cloth 77 cm wide."]
}

test "a frame or a measurement that outgrows the plain cloth asks first, and the width stays" {
  set_time_limit(120s)
  tab = open_tab("/")
  tab.click("Plain cloth behind")
  enter(tab, field, "77")
  if each(true, false) { tab.click("Settee") } else { enter(tab, "Seat width", "54.1") }
  expect offers(tab) == ["Put the customer’s cloth on the outside back"]
  take_offer(tab, offers(tab)[0])
  expect tab.value(field) == "77" and chosen(tab).has("Customer’s cloth behind")
  expect closed(tab).has("Plain cloth behind")
}

test "two of the largest settees each have a plain back in one piece" {
  set_time_limit(120s)
  finish = Finish { outside_back: :plain }
  measured = chair_at(:settee, [1000; 6])
  tab = open_saved(Job { frame: :settee, cloth: Sample.linen.cloth(900_000), finish, measured })
  expect rows_for(tab, "Outside back")
    == [Row("2", "Outside back", "243", "136", "0", "0", "plain cloth, sideways")]
  expect figures(tab)[3] == "2.43 m"
  enter(tab, "Number of chairs", "2")
  expect figures(tab)[3] == "4.86 m"
}
