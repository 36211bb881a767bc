// Tests of changing the frame, once the upholsterer has measured a chair of his own.
import test_tabs { BrowserTab, css, open_tab }
import ./helpers {
  chosen, enter, figures, is_asking, notes, offers, open_saved, question, sizes, take_offer,
}
import ./rules/cloth { Sample }
import ./rules/finish { Finish }
import ./rules/job { Job }
import ./rules/measurements { Chair }

with test_tabs

const wing = Chair.typical(:wing)

fn open_with_chair(measured: Chair) -> BrowserTab {
  finish = Finish { motif: :centered, cushions: :seat }
  open_saved(Job { frame: measured.frame, cloth: Sample.tulip.cloth(9000), finish, measured })
}

test "any tile asks before it loses measurements, and declining keeps them" {
  tab = open_with_chair(Chair { ..wing, width: 660, back: 900 })
  expect tab.texts(css(".tile small")) == List.filled(5, "asks first")
  before = (tab.screen(), tab.stored(:local, "job"))
  for (tile, heading) in [("Club chair", "the club"), ("Wing chair", "a typical wing")] {
    tab.click(tile)
    expect question(tab) == [
      "Change to {heading} chair?",
      "That would lose what you entered: a seat width of 66 cm and a back height of 90 cm.",
    ]
    tab.click("Leave everything as it was")
    expect (tab.screen(), tab.stored(:local, "job")) == before
  }

  tab.click("Wing chair")
  take_offer(tab, "Go ahead")
  expect figures(tab)[0] == "5.03 m"
}

test "one question covers both a lost arm and a conflict" {
  tab = open_with_chair(Chair { ..wing, arm: 321 })
  tab.click("Dining chair")
  expect question(tab)[1]
    == "That would lose what you entered: an arm height of 32.1 cm. "
      + "A cushion would make a dining chair too high for the table."
  expect offers(tab) == ["Do without cushions"]
}

test "a tile acts at once if its frame has all that was measured" {
  tab = open_with_chair(Chair { ..wing, width: 560, leg: 150 })
  tab.click("Club chair")
  expect not is_asking(tab) and tab.attribute("Club chair", "aria-pressed") == "true"
}

test "a remedy that changes the frame names the measurements that it loses" {
  tab = open_with_chair(Chair { ..wing, width: 660, back: 900 })
  remedy = "Change to the club chair (losing a seat width of 66 cm and a back height of 90 cm)"
  expect notes(tab, "Kick pleats")[1] == "To free it: {remedy}."
  tab.click("Kick pleats")
  take_offer(tab, remedy)
  expect chosen(tab).has("Kick pleats") and not is_asking(tab)
}

test "a frame brings its typical measurements, and one Undo brings back the upholsterer's" {
  tab = open_tab("/")
  enter(tab, "Seat width", "66")
  enter(tab, "Back height", "90")
  tab.click("Club chair")
  take_offer(tab, "Go ahead")
  expect sizes(tab) == ["56", "62", "56", "19", "15", "31"]
  tab.click("Undo")
  expect sizes(tab) == ["66", "58", "90", "13", "24", "29"]
  expect tab.attribute("Wing chair", "aria-pressed") == "true"
  tab.click("Wing chair")
  take_offer(tab, "Go ahead")
  expect sizes(tab) == ["54", "58", "78", "13", "24", "29"]
}
