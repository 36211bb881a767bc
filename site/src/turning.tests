// Tests of "Whichever way fits", on jobs where mixing directions packs worse than one way does.
import test_tabs { BrowserTab, css }
import ./helpers { chosen, closed, enter, figures, is_asking, notes, open_with }
import ./rules/units { read_meters }

with test_tabs

// The presses begin from a wing chair with a seat cushion, and plenty of linen.
fn open_linen(pressed: [Text]) -> BrowserTab {
  open_with("100", pressed: ["As it falls", "Linen"] + pressed)
}

fn expect_fit_within(tab: BrowserTab, most: Int) {
  expect chosen(tab).has("Whichever way fits") and not is_asking(tab)
  expect (read_meters(figures(tab)[0]) else panic("it's a length")) <= most
  expect tab.texts(css(".stamp")) == ["Enough cloth"]
}

test "a bare settee is joined to save cloth, unless it's run sideways" {
  tab = open_linen(["Settee", "No cushions", "Whichever way fits"])
  expect_fit_within(tab, 5240)
  expect tab.has_text(css("#cutting-list"), "joined")
  tab.click("Sideways")
  expect not tab.has_text(css("#cutting-list"), "joined")
}

test "whichever way fits is open, at no extra cost, when the job fits up the roll" {
  tab = open_linen(["Settee", "No cushions", "Box pleats", "Plain cloth behind", "Up the roll"])
  enter(tab, "Length", "6.10")
  expect not closed(tab).has("Whichever way fits")
  cost = notes(tab, "Whichever way fits")[0]
  expect cost == "same length" or cost.starts_with("saves")
  tab.click("Whichever way fits")
  expect_fit_within(tab, 6030)
}

test "cloth that's enough up the roll is enough whichever way" {
  tab = open_linen(["Whichever way fits"])
  enter(tab, "Length", "4.90")
  expect_fit_within(tab, 4870)
}

test "cloth that's enough sideways is enough whichever way" {
  tab = open_linen(["No cushions", "Plain cloth behind", "Whichever way fits"])
  enter(tab, "Length", "3.40")
  expect_fit_within(tab, 3370)
}

test "whichever way fits takes no more than up the roll, on cloth too narrow to run sideways" {
  tab = open_linen(["Up the roll"])
  enter(tab, "Usable width", "100")
  tab.click("Whichever way fits")
  expect_fit_within(tab, 6550)
  expect closed(tab).has("Sideways")
  expect notes(tab, "Sideways")[0] == "Cut sideways, the inside back won’t fit a width of 100 cm."
}

test "whichever way fits takes no more than up the roll, for a settee with centered rosettes" {
  tab = open_linen(["Rosette", "Settee", "Centered on back and seat", "Whichever way fits"])
  enter(tab, "Length", "9")
  expect_fit_within(tab, 8825)
}
