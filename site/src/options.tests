// Tests of closed options, their remedies, and the question that a conflicting change raises.
import test_tabs { css, open_tab }
import ./helpers { chosen, closed, enter, figures, is_asking, notes, offers, open_with, take_offer }

with test_tabs

test "centering the motif eats the length that bias piping needs" {
  tab = open_with("5.40")
  expect notes(tab, "Bias piping") == [
    "That would take 5.45 m, and there’s only 5.40 m.",
    "To free it: Put plain cloth on the outside back.",
  ]

  expect notes(tab, "As it falls") == ["saves 0.35 m"]
  tab.click("As it falls")
  expect figures(tab)[0] == "4.68 m"

  expect notes(tab, "Bias piping") == ["+0.44 m"]
  tab.click("Bias piping")
  expect figures(tab)[0] == "5.12 m" and not is_asking(tab)
  expect closed(tab).has("Centered on back and seat")
}

test "making a remedy's change by hand frees its option" {
  tab = open_with("5.40")
  expect closed(tab).has("Bias piping")
  tab.click("Plain cloth behind")
  expect not closed(tab).has("Bias piping")

  // The outside back is 77 cm wide as cut, and plain cloth can be run sideways.
  expect figures(tab)[3] == "0.77 m"
  expect tab.texts(css("#plain-roll .tag")) == ["2"]
  expect not tab.texts(css("#own-roll .tag")).has("2")
}

test "a closed option asks, and an offer makes both changes" {
  tab = open_tab("/")
  tab.click("Deep buttoning")
  expect tab.is_visible("Deep-button the back?")
  expect offers(tab) == ["Leave the motif as it falls"]
  promise = tab.texts(css("dialog .offer small"))

  take_offer(tab, "Leave the motif as it falls")
  expect not is_asking(tab)
  expect chosen(tab)[..5]
    == ["Seat cushion", "Deep buttoning", "No skirt", "No piping", "As it falls"]
  expect promise == ["Drops “Centered on back and seat”. The layout then takes {figures(tab)[0]}."]
}

test "a question's second offer gets the option, as its first does" {
  tab = open_with("5.40")
  tab.click("Bias piping")
  expect offers(tab) == [
    "Put plain cloth on the outside back",
    "Put plain cloth under the cushion",
    "Get 5.45 m of the cloth",
  ]
  take_offer(tab, "Put plain cloth under the cushion")
  expect chosen(tab)[3..] == [
    "Bias piping",
    "Centered on back and seat",
    "Up the roll",
    "Customer’s cloth behind",
    "Plain cloth beneath",
  ]
}

test "declining any closed option, by the button or by Escape, leaves the page as it was" {
  set_time_limit(120s)
  tab = open_with("5.40")
  before = tab.screen()
  expect closed(tab).size == 9
  for option in closed(tab) {
    tab.click(option)
    tab.click("Leave everything as it was")
    expect tab.screen() == before
    tab.click(option)
    expect is_asking(tab)
    tab.press("escape")
    expect tab.screen() == before
  }
}

test "declining a conflicting cloth puts its field back too" {
  tab = open_tab("/")
  for step in ["As it falls", "Linen", "Sideways"] { tab.click(step) }
  before = tab.screen()
  match each(0..4) {
    0 => tab.click("Has a nap")
    1 => tab.type("Pattern", "Upright")
    2 => enter(tab, "Usable width", "90")
    else => tab.click("Plain velvet")
  }

  expect tab.has_text(css("dialog"), "Drops “Sideways”.")
  tab.click("Leave everything as it was")
  expect tab.screen() == before and not tab.is_checked("Has a nap")
  expect tab.value("Pattern") == "plain" and tab.value("Usable width") == "140"
}
