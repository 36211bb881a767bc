// Tests of how the number fields read an entry, refuse one, and forget the refusal.
import test_tabs { BrowserTab, open_tab }
import ./helpers { enter, figures, refusals }

with test_tabs

fn refused_fields(tab: BrowserTab) -> List<Text> {
  refusals(tab).map(refusal => "{refusal.cut_text(" wasn’t changed").0}")
}

test "the chair's fields share one refusal, and each of the cloth's has its own" {
  set_time_limit(120s)
  tab = open_tab("/")
  enter(tab, "Length", "abc")
  enter(tab, "Usable width", "74")
  enter(tab, "Seat width", "91")
  expect refused_fields(tab) == ["Seat width", "Length", "Usable width"]
  enter(tab, "Number of chairs", "3")
  expect refusals(tab) == [
    "Number of chairs wasn’t changed to “3”. Give a whole number from 1 to 2.",
    "Length wasn’t changed to “abc”. Give 0.1 to 1000 m, to the nearest millimeter.",
    "Usable width wasn’t changed to “74”. Give 75 to 320 cm, to the nearest millimeter.",
  ]

  enter(tab, "Seat depth", "60")
  expect refused_fields(tab) == ["Length", "Usable width"] and figures(tab)[0] == "5.145 m"
  enter(tab, "Length", "6")
  expect refused_fields(tab) == ["Usable width"]
}
