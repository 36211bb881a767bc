// Tests of how the number fields read an entry, refuse one, and forget the refusal.
import test_tabs { BrowserTab, css, open_tab }
import ./helpers { enter, figures, is_asking, open_saved, refusals, sizes, typical_sizes, verdict }
import ./rules/cloth { Sample }
import ./rules/job { Job }
import ./rules/jobs { dining_in_velvet }
import ./rules/measurements { Chair }

with test_tabs

fn refused_fields(tab: BrowserTab) -> List<Text> {
  refusals(tab).map(refusal => "{refusal.cut_text(" wasn’t changed").0}")
}

test "the chair's fields share one refusal, and each of the cloth's has its own" {
  set_time_limit(120s)
  tab = open_tab("/")
  enter(tab, "Length", "abc")
  enter(tab, "Usable width", "74")
  enter(tab, "Seat width", "91")
  expect refused_fields(tab) == ["Seat width", "Length", "Usable width"]
  enter(tab, "Number of chairs", "3")
  expect refusals(tab) == [
    "Number of chairs wasn’t changed to “3”. Give a whole number from 1 to 2.",
    "Length wasn’t changed to “abc”. Give 0.1 to 1000 m, to the nearest millimeter.",
    "Usable width wasn’t changed to “74”. Give 75 to 320 cm, to the nearest millimeter.",
  ]

  enter(tab, "Seat depth", "60")
  expect refused_fields(tab) == ["Length", "Usable width"] and figures(tab)[0] == "5.145 m"
  enter(tab, "Length", "6")
  expect refused_fields(tab) == ["Usable width"]
}

test "each of the cloth's fields takes its limits, and refuses what's just beyond them" {
  set_time_limit(120s)
  tab = open_tab("/")
  for (field, limits, least, most, under, over) in [
    ("Length", "0.1 to 1000 m", "0.10", "1000.00", "0.099", "1000.001"),
    ("Usable width", "75 to 320 cm", "75", "320", "74.9", "320.1"),
    ("Repeat along", "1 to 150 cm", "1", "150", "0.9", "150.1"),
    ("Repeat across", "1 to 72 cm", "1", "72", "0.9", "72.1"),
  ] {
    for (allowed, refused) in [(least, under), (most, over)] {
      enter(tab, field, refused)
      expect refusals(tab)
        == ["{field} wasn’t changed to “{refused}”. Give {limits}, to the nearest millimeter."]
      enter(tab, field, allowed)
      expect refusals(tab) == [] and tab.value(field) == allowed
    }
  }
}

test "another frame ends the chair's refusal but not the cloth's, though no number changes" {
  measured = Chair { ..Chair.typical(:club), frame: :wing }
  tab = open_saved(Job { frame: :wing, cloth: Sample.linen.cloth(9000), measured })
  for field in ["Seat width", "Length"] { enter(tab, field, "abc") }
  expect refused_fields(tab) == ["Seat width", "Length"]
  tab.click("Club chair")
  expect not is_asking(tab) and refused_fields(tab) == ["Length"]
}

test "a usable width that isn't one is refused with its reason, until a sample replaces it" {
  tab = open_tab("/")
  enter(tab, "Usable width", each("", "wide", "-140", "74.9", "1400", "140.25"))
  expect tab.has_text(css(".refusal"), "Give 75 to 320\u{a0}cm")
  expect tab.value("Usable width") == "140" and figures(tab)[0] == "5.03 m"
  tab.click("Ticking")
  expect tab.count(css(".refusal")) == 0
}

test "a chair's measurement that's outside its limits is refused with them, and changes nothing" {
  set_time_limit(120s)
  tab = open_tab("/")
  for (field, limits, entries) in [
    ("Seat width", "35 to 90", "34.9|90.1|abc||60.25|-60"),
    ("Seat depth", "35 to 80", "34.9|80.1"),
    ("Back height", "30 to 100", "29.9|100.1"),
    ("Border height", "5 to 30", "4.9|30.1"),
    ("Leg height", "5 to 45", "4.9|45.1"),
    ("Arm height", "20 to 40", "19.9|40.1|0"),
  ] {
    for entry in entries.split('|') {
      enter(tab, field, entry)
      expect refusals(tab)
        == ["{field} wasn’t changed to “{entry}”. Give {limits} cm, to the nearest millimeter."]
    }
  }

  expect sizes(tab) == typical_sizes and tab.is_disabled("Undo")
  tab.click("Settee")
  expect tab.count(css(".refusal")) == 0
  enter(tab, "Seat width", "99.9")
  expect tab.has_text(css(".refusal"), "Give 100 to 220\u{a0}cm")
}

test "the back has to be 15 cm higher than the arm, whichever is entered" {
  tab = open_tab("/")
  rule = "The back must be at least 15 cm higher than the arm"
  enter(tab, "Back height", "43.9")
  expect refusals(tab)
    == ["Back height wasn’t changed to “43.9”. {rule}, and the arm height is 29 cm."]
  enter(tab, "Back height", "44")
  expect tab.count(css(".refusal")) == 0
  enter(tab, "Arm height", "29.1")
  expect refusals(tab)
    == ["Arm height wasn’t changed to “29.1”. {rule}, and the back height is 44 cm."]
  expect sizes(tab) == ["54", "58", "44", "13", "24", "29"]
}

test "a number of chairs that the frame doesn't allow is refused, and changes nothing" {
  set_time_limit(120s)
  (tab, most) = if each(true, false) {
    (open_tab("/"), 2)
  } else {
    (open_saved(dining_in_velvet), 8)
  }

  for entry in ["0", "{most + 1}", "1.5", "-1", "two", ""] {
    enter(tab, "Number of chairs", entry)
    expect refusals(tab)
      == ["Number of chairs wasn’t changed to “{entry}”. Give a whole number from 1 to {most}."]
    expect tab.value("Number of chairs") == "1" and tab.is_disabled("Undo")
  }

  enter(tab, "Number of chairs", "{most}")
  expect verdict(tab).ends_with("for {most} chairs") and tab.count(css(".refusal")) == 0
  tab.click("Start over")
  expect tab.value("Number of chairs") == "1"
}

test "a plain cloth width that isn't one is refused with its reason, and changes nothing" {
  (tab, field) = (open_tab("/"), "Plain cloth width")
  entry = each("74.9", "320.1", "137.25", "abc", "")
  enter(tab, field, entry)
  expect refusals(tab) == [
    "Plain cloth width wasn’t changed to “{entry}”. Give 75 to 320 cm, to the nearest millimeter.",
  ]
  expect tab.value(field) == "140" and tab.is_disabled("Undo")

  enter(tab, field, "75")
  expect tab.value(field) == "75" and tab.count(css(".refusal")) == 0 and not is_asking(tab)
}

test "the plain width's refusal is in sight beside its field, and moves nothing" {
  set_time_limit(120s)
  tab = open_tab("/")
  tab.resize(each(1440, 800, 390, 360), 800)
  height = tab.bounding_box(css(".plain-width")).height
  enter(tab, "Plain cloth width", "137.25")
  refusal = tab.bounding_box(css(".refusal"))
  expect refusal.y + refusal.height <= 800.0
  expect tab.bounding_box(css(".plain-width")).height == height
}
