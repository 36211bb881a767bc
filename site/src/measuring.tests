// Tests of a chair's own measurements, and of how thick the page says that it takes it to be.
import test_tabs { BrowserTab, css, open_tab }
import ./helpers {
  Row, chosen, closed, cut_sizes, enter, figures, is_asking, listed, measure, notes, open_saved,
  printed, question, sizes, take_offer, typical_sizes,
}
import ./rules/cloth { Cloth, Sample }
import ./rules/finish { Finish }
import ./rules/frame { Frame }
import ./rules/job { Job }
import ./rules/jobs { chair_at }
import ./rules/units { in_cm, read_cm, read_meters }

with test_tabs

test "a large wing chair is cut to its own size, and is saved and printed with it" {
  set_time_limit(120s)
  tab = open_tab("/")
  expect sizes(tab) == typical_sizes
  before = chosen(tab)
  measure(tab, [66, 66, 90, 18, 20, 32])
  expect not is_asking(tab) and chosen(tab) == before and listed(tab).size == 22
  for (panel, count, size) in [
    ("Inside back", 1, "89 by 115"),
    ("Outside back", 1, "89 by 114"),
    ("Inside arm", 2, "79 by 72"),
    ("Inside wing", 2, "42 by 61"),
    ("Seat cushion", 2, "69 by 69"),
    ("Seat boxing", 2, "135 by 14"),
  ] {
    expect cut_sizes(tab, panel) == List<Text>.filled(count, size)
  }

  expect tab.texts(css(".stamp")) == ["Not enough"]
  expect (read_meters(figures(tab)[0]) else panic("it's a length")) <= 6700

  measured = (sizes(tab), figures(tab), listed(tab), chosen(tab))
  tab.reload()
  expect (sizes(tab), figures(tab), listed(tab), chosen(tab)) == measured
  expect printed(tab).contains(
    "Seat width 66 cm. Seat depth 66 cm. Back height 90 cm. Border height 18 cm. "
      + "Leg height 20 cm. Arm height 32 cm."
  )
}

test "a dining chair has no arm height, in the fields or on the drawing of where to measure" {
  tab = open_saved(Job { frame: :dining, cloth: Sample.linen.cloth(9000) })
  enter(tab, "Back height", "30")
  expect sizes(tab) == ["47", "44", "30", "10", "38"]
  expect tab.texts(css("#measuring-guide .name"))
    == ["Seat width", "Seat depth", "Back height", "Border height", "Leg height"]
  tab.click("Club chair")
  take_offer(tab, "Go ahead")
  expect tab.texts(css("#measuring-guide .name"))[5..] == ["Arm height"]
}

test "a back that's too tall to run sideways asks first, and closes that run" {
  finish = Finish { back: :buttoned, run: :sideways }
  tab = open_saved(Job { frame: :club, cloth: Sample.linen.cloth(900_000), finish })
  reason = "Cut sideways, the inside back won’t fit a width of 140 cm."
  enter(tab, "Back height", "94")
  expect not is_asking(tab) and cut_sizes(tab, "Inside back") == ["89.5 by 140"]
  enter(tab, "Back height", "94.1")
  expect question(tab) == ["Make the back height 94.1 cm?", reason]
  tab.click("Leave everything as it was")
  expect sizes(tab)[2] == "94" and chosen(tab).has("Sideways")

  tab.click("Up the roll")
  enter(tab, "Back height", "94.1")
  expect not is_asking(tab) and closed(tab).has("Sideways")
  expect notes(tab, "Sideways") == [reason, "To free it: Leave off the buttoning."]
  tab.click("Sideways")
  take_offer(tab, "Leave off the buttoning")
  expect sizes(tab)[2] == "94.1" and chosen(tab).has("Sideways")
}

test "starting over resets the measurements, and a typical one isn't a change" {
  tab = open_tab("/")
  enter(tab, "Seat width", "54.0")
  expect tab.is_disabled("Undo")
  enter(tab, "Leg height", "20,5 cm")
  tab.click("Start over")
  expect sizes(tab) == typical_sizes and not is_asking(tab)
  tab.click("Undo")
  expect sizes(tab)[4] == "20.5"
}

const warning = "A stouter chair needs larger panels than those listed."

// What's said beside the measurements, which the printout has to say too.
fn assumed(tab: BrowserTab) -> Text {
  said = tab.texts(css("aside .assumed")).join(" ")
  expect printed(tab).contains(said)
  said
}

test "the page and the printout give the outside size, and the thicknesses that apply" {
  set_time_limit(120s)
  (arms, back) = ("arms 10 cm thick with a 17 cm roll", "a back 11 cm thick")
  tab = open_tab("/")
  expect assumed(tab)
    == "The panels are cut for a chair 74 cm wide and 69 cm deep outside. "
      + "That assumes {arms}, {back} and wings 29 cm deep. {warning}"

  tab.click("Club chair")
  expect assumed(tab)
    == "The panels are cut for a chair 76 cm wide and 73 cm deep outside. "
      + "That assumes {arms} and {back}. {warning}"

  enter(tab, "Seat width", "60")
  expect assumed(tab).contains("80 cm wide and 73 cm deep")

  for step in ["Start over", "No cushions", "Dining chair"] { tab.click(step) }
  expect assumed(tab)
    == "The panels are cut for a chair 47 cm wide and 55 cm deep outside. "
      + "That assumes {back}. {warning}"
}

// A listed panel's width between its seams, or none if the chair has no such panel.
fn sewn_width(rows: [Row], panel: Str) -> Int? {
  row = try rows.first_where(it => it.panel == panel)
  (try read_cm(row.width)) - 30
}

test "for any chair, the assumed thicknesses are those that its listed panels were cut for" {
  set_time_limit(120s)
  frame = each(Frame.all)
  measured = chair_at(frame, each([0; 6], [731, 217, 409, 55, 600, 333], [1000; 6]))
  tab = open_saved(Job {
    frame,
    cloth: Cloth { ..Sample.linen.cloth(90_000), width: 3200 },
    measured,
  })

  (said, rows) = (tab.texts(css("aside .assumed")).join(" "), listed(tab))

  wide = sewn_width(rows, "Outside back") else panic("every chair has one")
  back = sewn_width(rows, "Back facing") else panic("every chair has two")
  expect said.contains("{in_cm(wide)} cm wide and {in_cm(measured.depth + back)} cm deep outside")
  expect said.contains("a back {in_cm(back)} cm thick") and said.ends_with(warning)

  arm = (wide - measured.width) / 2
  expect match sewn_width(rows, "Arm scroll") {
    some(roll) => said.contains("arms {in_cm(arm)} cm thick with a {in_cm(roll)} cm roll")
    none => not said.contains("arm")
  }

  // An outside wing has 3 cm more to be tacked down.
  expect match sewn_width(rows, "Outside wing") {
    some(wing) => said.contains("wings {in_cm(wing - 30)} cm deep")
    none => not said.contains("wing")
  }
}
