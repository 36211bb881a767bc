// Tests of entering the measurements of the customer's own chair.
import test_tabs { css, open_blank_tab, open_tab }
import ./helpers {
  chosen, closed, cut_sizes, enter, figures, is_asking, listed, measure, notes, open_saved, printed,
  question, sizes, take_offer,
}
import ./rules/cloth { Sample }
import ./rules/finish { Finish }
import ./rules/job { Job }
import ./rules/units { read_meters }

with test_tabs

const typical: List<Text> = ["54", "58", "78", "13", "24", "29"]

test "a large wing chair is cut to its own size, and is saved and printed with it" {
  set_time_limit(120s)
  tab = open_tab("/")
  expect sizes(tab) == typical
  before = chosen(tab)
  measure(tab, [66, 66, 90, 18, 20, 32])
  expect not is_asking(tab) and chosen(tab) == before and listed(tab).size == 22
  for (panel, count, size) in [
    ("Inside back", 1, "89 by 115"),
    ("Outside back", 1, "89 by 114"),
    ("Inside arm", 2, "79 by 72"),
    ("Inside wing", 2, "42 by 61"),
    ("Seat cushion", 2, "69 by 69"),
    ("Seat boxing", 2, "135 by 14"),
  ] {
    expect cut_sizes(tab, panel) == List<Text>.filled(count, size)
  }

  expect tab.texts(css(".stamp")) == ["Not enough"]
  expect (read_meters(figures(tab)[0]) else panic("it's a length")) <= 6700

  measured = (sizes(tab), figures(tab), listed(tab), chosen(tab))
  tab.reload()
  expect (sizes(tab), figures(tab), listed(tab), chosen(tab)) == measured
  expect printed(tab).contains(
    "Seat width 66 cm. Seat depth 66 cm. Back height 90 cm. Border height 18 cm. "
      + "Leg height 20 cm. Arm height 32 cm."
  )
}

test "an entry outside its limits is refused with them, and changes nothing" {
  set_time_limit(120s)
  tab = open_tab("/")
  for (field, limits, entries) in [
    ("Seat width", "35 to 90", "34.9|90.1|abc||60.25|-60"),
    ("Seat depth", "35 to 80", "34.9|80.1"),
    ("Back height", "30 to 100", "29.9|100.1"),
    ("Border height", "5 to 30", "4.9|30.1"),
    ("Leg height", "5 to 45", "4.9|45.1"),
    ("Arm height", "20 to 40", "19.9|40.1|0"),
  ] {
    for entry in entries.split('|') {
      enter(tab, field, entry)
      expect tab.texts(css(".refusal"))
        == ["{field} wasn’t changed to “{entry}”. Give {limits} cm, to the nearest millimeter."]
    }
  }

  expect sizes(tab) == typical and tab.is_disabled("Undo")
  tab.click("Settee")
  expect tab.count(css(".refusal")) == 0
  enter(tab, "Seat width", "99.9")
  expect tab.has_text(css(".refusal"), "Give 100 to 220\u{a0}cm")
}

test "the back has to be 15 cm higher than the arm, whichever is entered" {
  tab = open_tab("/")
  rule = "The back must be at least 15 cm higher than the arm"
  enter(tab, "Back height", "43.9")
  expect tab.texts(css(".refusal"))
    == ["Back height wasn’t changed to “43.9”. {rule}, and the arm height is 29 cm."]
  enter(tab, "Back height", "44")
  expect tab.count(css(".refusal")) == 0
  enter(tab, "Arm height", "29.1")
  expect tab.texts(css(".refusal"))
    == ["Arm height wasn’t changed to “29.1”. {rule}, and the back height is 44 cm."]
  expect sizes(tab) == ["54", "58", "44", "13", "24", "29"]
}

test "a dining chair has no arm height, in the fields or on the drawing of where to measure" {
  tab = open_saved(Job { frame: :dining, cloth: Sample.linen.cloth(9000) })
  enter(tab, "Back height", "30")
  expect sizes(tab) == ["47", "44", "30", "10", "38"]
  expect tab.texts(css("#measuring-guide .name"))
    == ["Seat width", "Seat depth", "Back height", "Border height", "Leg height"]
  tab.click("Club chair")
  take_offer(tab, "Go ahead")
  expect tab.texts(css("#measuring-guide .name"))[5..] == ["Arm height"]
}

test "a back that's too tall to run sideways asks first, and closes that run" {
  finish = Finish { back: :buttoned, run: :sideways }
  tab = open_saved(Job { frame: :club, cloth: Sample.linen.cloth(900_000), finish })
  reason = "Cut sideways, the inside back won’t fit a width of 140 cm."
  enter(tab, "Back height", "94")
  expect not is_asking(tab) and cut_sizes(tab, "Inside back") == ["89.5 by 140"]
  enter(tab, "Back height", "94.1")
  expect question(tab) == ["Make the back height 94.1 cm?", reason]
  tab.click("Leave everything as it was")
  expect sizes(tab)[2] == "94" and chosen(tab).has("Sideways")

  tab.click("Up the roll")
  enter(tab, "Back height", "94.1")
  expect not is_asking(tab) and closed(tab).has("Sideways")
  expect notes(tab, "Sideways") == [reason, "To free it: Leave off the buttoning."]
  tab.click("Sideways")
  take_offer(tab, "Leave off the buttoning")
  expect sizes(tab)[2] == "94.1" and chosen(tab).has("Sideways")
}

test "starting over resets the measurements, and a typical one isn't a change" {
  tab = open_tab("/")
  enter(tab, "Seat width", "54.0")
  expect tab.is_disabled("Undo")
  enter(tab, "Leg height", "20,5 cm")
  tab.click("Start over")
  expect sizes(tab) == typical and not is_asking(tab)
  tab.click("Undo")
  expect sizes(tab)[4] == "20.5"
}

test "a job that was saved before chairs were measured opens as a typical one" {
  tab = open_blank_tab()
  cloth = `{"look":"linen","width":1400,"length":4000,"pattern":"plain","has_nap":false}`
  tab.store(:local, "job", `{"frame":"dining","cloth":` + cloth + `,"finish":{"run":"upright"}}`)
  tab.visit("/")
  expect sizes(tab) == ["47", "44", "50", "10", "38"] and figures(tab)[0] == "1.23 m"
  expect tab.value("Number of chairs") == "1"
}

test "a saved chair that breaks a limit, or isn't of the job's frame, isn't used" {
  tab = open_tab("/")
  enter(tab, "Back height", "90")
  saved = tab.stored(:local, "job") else panic("it was saved")
  (good, bad) = each(
    (`"back":900`, `"back":1001`),
    (`"back":900`, `"back":439`),
    (`"wing","width"`, `"club","width"`),
  )
  tab.store(:local, "job", saved.replace(good, bad))
  tab.reload()
  expect sizes(tab) == typical
}
