// Tests of pressing a frame's tile, and of what it asks before it takes anything away.
import test_tabs { BrowserTab, css, open_tab }
import ./helpers {
  chosen, enter, figures, is_asking, notes, offers, open_saved, question, sizes, take_offer,
}
import ./rules/cloth { Sample }
import ./rules/finish { Finish }
import ./rules/job { Job }
import ./rules/jobs { dining_in_velvet }
import ./rules/measurements { Chair }

with test_tabs

const wing = Chair.typical(:wing)

fn open_with_chair(measured: Chair) -> BrowserTab {
  finish = Finish { motif: :centered, cushions: :seat }
  open_saved(Job { frame: measured.frame, cloth: Sample.tulip.cloth(9000), finish, measured })
}

test "any frame's tile asks before it loses measurements, and declining keeps them" {
  tab = open_with_chair(Chair { ..wing, width: 660, back: 900 })
  expect tab.texts(css(".tile small")) == List.filled(5, "asks first")
  before = (tab.screen(), tab.stored(:local, "job"))
  for (tile, heading) in [("Club chair", "the club"), ("Wing chair", "a typical wing")] {
    tab.click(tile)
    expect question(tab) == [
      "Change to {heading} chair?",
      "That would lose what you entered: a seat width of 66 cm and a back height of 90 cm.",
    ]
    tab.click("Leave everything as it was")
    expect (tab.screen(), tab.stored(:local, "job")) == before
  }

  tab.click("Wing chair")
  take_offer(tab, "Go ahead")
  expect figures(tab)[0] == "5.03 m"
}

test "a frame's one question covers both a lost arm and a conflict" {
  tab = open_with_chair(Chair { ..wing, arm: 321 })
  tab.click("Dining chair")
  expect question(tab)[1]
    == "That would lose what you entered: an arm height of 32.1 cm. "
      + "A cushion would make a dining chair too high for the table."
  expect offers(tab) == ["Do without cushions"]
}

test "a frame's tile acts at once if the frame has all that was measured" {
  tab = open_with_chair(Chair { ..wing, width: 560, leg: 150 })
  tab.click("Club chair")
  expect not is_asking(tab) and tab.attribute("Club chair", "aria-pressed") == "true"
}

test "a remedy that changes the frame names the measurements that it loses" {
  tab = open_with_chair(Chair { ..wing, width: 660, back: 900 })
  remedy = "Change to the club chair (losing a seat width of 66 cm and a back height of 90 cm)"
  expect notes(tab, "Kick pleats")[1] == "To free it: {remedy}."
  tab.click("Kick pleats")
  take_offer(tab, remedy)
  expect chosen(tab).has("Kick pleats") and not is_asking(tab)
}

test "a frame brings its typical measurements, and one Undo brings back the upholsterer's" {
  tab = open_tab("/")
  enter(tab, "Seat width", "66")
  enter(tab, "Back height", "90")
  tab.click("Club chair")
  take_offer(tab, "Go ahead")
  expect sizes(tab) == ["56", "62", "56", "19", "15", "31"]
  tab.click("Undo")
  expect sizes(tab) == ["66", "58", "90", "13", "24", "29"]
  expect tab.attribute("Wing chair", "aria-pressed") == "true"
  tab.click("Wing chair")
  take_offer(tab, "Go ahead")
  expect sizes(tab) == ["54", "58", "78", "13", "24", "29"]
}

test "each frame takes the length on its tile" {
  tab = open_tab("/")
  tab.click("No cushions")
  promised = tab.texts(css(".tile small"))
  for i, frame in ["Dining chair", "Slipper chair", "Club chair", "Wing chair", "Settee"] {
    tab.click(frame)
    expect figures(tab)[0] == promised[i]
  }
}

test "a frame names every choice that it would drop, even one that only follows from another" {
  tab = open_tab("/")
  tab.click("Plain cloth beneath")
  tab.click("Dining chair")
  expect tab.has_text(css("dialog"), "Drops “Seat cushion” and “Plain cloth beneath”.")
  tab.click(css("dialog .offer"))
  expect chosen(tab).has("Centered on back and seat") and chosen(tab).has("No cushions")
  expect chosen(tab)[7] == "Customer’s cloth beneath"
}

test "a frame asks before it drops chairs, and keeps a number that it allows" {
  set_time_limit(120s)
  tab = open_saved(Job { ..dining_in_velvet, chairs: 6 })
  before = (tab.screen(), tab.stored(:local, "job"))
  tab.click("Slipper chair")
  expect question(tab)
    == ["Change to the slipper chair?", "It would bring the set down from 6 to 2 chairs."]
  tab.click("Leave everything as it was")
  expect (tab.screen(), tab.stored(:local, "job")) == before

  enter(tab, "Number of chairs", "2")
  tab.click("Slipper chair")
  expect not is_asking(tab) and sizes(tab)[0] == "60" and tab.value("Number of chairs") == "2"
}

test "a frame's question names a measurement, the number and a conflict, and a remedy its losses" {
  set_time_limit(120s)
  tab = open_saved(Job { ..dining_in_velvet, finish: Finish { skirt: :kick_pleat }, chairs: 3 })
  enter(tab, "Seat depth", "45")
  expect notes(tab, "Seat cushion")[1]
    == "To free it: Change to the slipper chair "
      + "(losing a seat depth of 45 cm, and going down from 3 to 2 chairs)."

  tab.click("Wing chair")
  expect question(tab)[1]
    == "That would lose what you entered: a seat depth of 45 cm. "
      + "It would bring the set down from 3 to 2 chairs. "
      + "A skirt would hide the wing chair’s polished legs."
  take_offer(tab, "Leave off the skirt")
  expect chosen(tab).has("No skirt") and tab.value("Number of chairs") == "2"
  tab.click("Undo")
  expect sizes(tab)[1] == "45" and tab.value("Number of chairs") == "3"
}
