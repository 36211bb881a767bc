import test_tabs { css, open_tab }
import ./helpers { chosen, closed, figures, is_asking, notes, offers, take_offer }

with test_tabs

test "the first job has enough cloth" {
  tab = open_tab("/")
  expect tab.texts(css(".stamp")) == ["Enough cloth"]
  expect figures(tab) == ["5.195 m", "5.50 m", "0.305 m"]
  expect tab.texts(css(".dimension")) == ["5.195 m"]
  expect tab.count(css("#own-roll .cut")) == 22
}

test "centering the motif eats the length that bias piping needs" {
  tab = open_tab("/")
  expect notes(tab, "Bias piping") == [
    "That would take 5.725 m, and there’s only 5.50 m.",
    "To free it: Put plain cloth on the outside back.",
  ]

  expect notes(tab, "As it falls") == ["saves 0.325 m"]
  tab.click("As it falls")
  expect figures(tab)[0] == "4.87 m"

  expect notes(tab, "Bias piping") == ["+0.44 m"]
  tab.click("Bias piping")
  expect figures(tab)[0] == "5.31 m" and not is_asking(tab)
  expect closed(tab).has("Centered on back and seat")
}

test "making the named change by hand frees the option" {
  tab = open_tab("/")
  expect closed(tab).has("Bias piping")
  tab.click("Plain cloth behind")
  expect not closed(tab).has("Bias piping")

  // The outside back is 77 cm wide as cut, and plain cloth can be run sideways.
  expect figures(tab)[3] == "0.77 m"
  expect tab.texts(css("#plain-roll .tag")) == ["2"]
  expect not tab.texts(css("#own-roll .tag")).has("2")
}

test "a closed option asks, and an offer makes both changes" {
  tab = open_tab("/")
  tab.click("Deep buttoning")
  expect tab.is_visible("Deep-button the back?")
  expect offers(tab) == ["Leave the motif as it falls"]
  promise = tab.texts(css("dialog .offer small"))

  take_offer(tab, "Leave the motif as it falls")
  expect not is_asking(tab)
  expect chosen(tab)[..4] == ["Up the roll", "As it falls", "Seat cushion", "Deep buttoning"]
  expect promise == ["Drops “Centered on back and seat”. The layout then takes {figures(tab)[0]}."]
}

test "the second offer is as good as the first" {
  tab = open_tab("/")
  tab.click("Bias piping")
  expect offers(tab) == [
    "Put plain cloth on the outside back",
    "Put plain cloth under the cushion",
    "Get 5.725 m of the cloth",
  ]
  take_offer(tab, "Put plain cloth under the cushion")
  expect chosen(tab)[5..] == ["Bias piping", "Customer’s cloth behind", "Plain cloth beneath"]
}

test "declining any closed option, by the button or by Escape, leaves the page as it was" {
  tab = open_tab("/")
  before = tab.screen()
  expect closed(tab).size == 9
  for option in closed(tab) {
    tab.click(option)
    tab.click("Leave everything as it was")
    expect tab.screen() == before
    tab.click(option)
    expect is_asking(tab)
    tab.press("escape")
    expect tab.screen() == before
  }
}
