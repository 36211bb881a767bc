// Tests of how the number fields read an entry, refuse one, and forget the refusal.
import test_tabs { BrowserTab, open_tab }
import ./helpers { enter, figures, is_asking, open_saved, refusals }
import ./rules/cloth { Sample }
import ./rules/job { Job }
import ./rules/measurements { Chair }

with test_tabs

fn refused_fields(tab: BrowserTab) -> List<Text> {
  refusals(tab).map(refusal => "{refusal.cut_text(" wasn’t changed").0}")
}

test "the chair's fields share one refusal, and each of the cloth's has its own" {
  set_time_limit(120s)
  tab = open_tab("/")
  enter(tab, "Length", "abc")
  enter(tab, "Usable width", "74")
  enter(tab, "Seat width", "91")
  expect refused_fields(tab) == ["Seat width", "Length", "Usable width"]
  enter(tab, "Number of chairs", "3")
  expect refusals(tab) == [
    "Number of chairs wasn’t changed to “3”. Give a whole number from 1 to 2.",
    "Length wasn’t changed to “abc”. Give 0.1 to 1000 m, to the nearest millimeter.",
    "Usable width wasn’t changed to “74”. Give 75 to 320 cm, to the nearest millimeter.",
  ]

  enter(tab, "Seat depth", "60")
  expect refused_fields(tab) == ["Length", "Usable width"] and figures(tab)[0] == "5.145 m"
  enter(tab, "Length", "6")
  expect refused_fields(tab) == ["Usable width"]
}

test "each of the cloth's fields takes its limits, and refuses what's just beyond them" {
  set_time_limit(120s)
  tab = open_tab("/")
  for (field, limits, least, most, under, over) in [
    ("Length", "0.1 to 1000 m", "0.10", "1000.00", "0.099", "1000.001"),
    ("Usable width", "75 to 320 cm", "75", "320", "74.9", "320.1"),
    ("Repeat along", "1 to 150 cm", "1", "150", "0.9", "150.1"),
    ("Repeat across", "1 to 72 cm", "1", "72", "0.9", "72.1"),
  ] {
    for (allowed, refused) in [(least, under), (most, over)] {
      enter(tab, field, refused)
      expect refusals(tab)
        == ["{field} wasn’t changed to “{refused}”. Give {limits}, to the nearest millimeter."]
      enter(tab, field, allowed)
      expect refusals(tab) == [] and tab.value(field) == allowed
    }
  }
}

test "another frame ends the chair's refusal but not the cloth's, though no number changes" {
  measured = Chair { ..Chair.typical(:club), frame: :wing }
  tab = open_saved(Job { frame: :wing, cloth: Sample.linen.cloth(9000), measured })
  for field in ["Seat width", "Length"] { enter(tab, field, "abc") }
  expect refused_fields(tab) == ["Seat width", "Length"]
  tab.click("Club chair")
  expect not is_asking(tab) and refused_fields(tab) == ["Length"]
}
