// Tests of covering several chairs at once.
import test_tabs { BrowserTab, css, open_tab }
import ./helpers {
  Row, chosen, enter, figures, is_asking, listed, notes, offers, open_saved, printed, question,
  rows_for, sizes, take_offer, take_way, ways,
}
import ./rules/cloth { Sample }
import ./rules/finish { Finish }
import ./rules/job { Job }
import ./rules/jobs { chair_at }

with test_tabs

const in_velvet = Job {
  frame: :dining,
  cloth: Sample.damask.cloth(900_000),
  finish: Finish { motif: :centered },
}

fn verdict(tab: BrowserTab) -> Text { tab.texts(css(".stamp, .verdict .set")).join(" ") }

test "six dining chairs are quoted, listed, saved and printed as a set" {
  set_time_limit(120s)
  tab = open_saved(in_velvet)
  expect verdict(tab) == "Enough cloth for 1 chair" and figures(tab)[0] == "2.605 m"
  enter(tab, "Number of chairs", "6")
  tab.reload()
  expect verdict(tab) == "Enough cloth for 6 chairs" and figures(tab)[0] == "13.485 m"
  expect tab.texts(css(".tile small"))[..2] == ["13.485 m", "asks first"]

  expect listed(tab).size == 48
  for (tag, panel, size) in [("1", "Inside back", "50 by 75"), ("4", "Seat", "50 by 57")] {
    rows = rows_for(tab, panel)
    expect rows.all(row => row.tag == tag and row.cut_size() == size)
    expect rows.map(row => row.note) == List.filled_by(6, i => "chair {i + 1}, motif centered")
  }

  tab.hover(css(".balloon text", text: "3"))
  expect tab.texts(css("#exploded mark"))
    == ["No. 3, back facing: cut 12, which is 2 for each chair."]
  expect printed(tab).starts_with("Dining chair. Number of chairs: 6. Seat width")
}

test "a number that the frame doesn't allow is refused, and changes nothing" {
  set_time_limit(120s)
  (tab, most) = if each(true, false) { (open_tab("/"), 2) } else { (open_saved(in_velvet), 8) }
  for entry in ["0", "{most + 1}", "1.5", "-1", "two", ""] {
    enter(tab, "Number of chairs", entry)
    expect tab.texts(css(".refusal"))
      == ["Number of chairs wasn’t changed to “{entry}”. Give a whole number from 1 to {most}."]
    expect tab.value("Number of chairs") == "1" and tab.is_disabled("Undo")
  }

  enter(tab, "Number of chairs", "{most}")
  expect verdict(tab).ends_with("for {most} chairs") and tab.count(css(".refusal")) == 0
  tab.click("Start over")
  expect tab.value("Number of chairs") == "1"
}

test "a frame asks before it drops chairs, and keeps a number that it allows" {
  set_time_limit(120s)
  tab = open_saved(Job { ..in_velvet, chairs: 6 })
  before = (tab.screen(), tab.stored(:local, "job"))
  tab.click("Slipper chair")
  expect question(tab)
    == ["Change to the slipper chair?", "It would bring the set down from 6 to 2 chairs."]
  tab.click("Leave everything as it was")
  expect (tab.screen(), tab.stored(:local, "job")) == before

  enter(tab, "Number of chairs", "2")
  tab.click("Slipper chair")
  expect not is_asking(tab) and sizes(tab)[0] == "60" and tab.value("Number of chairs") == "2"
}

test "one question names a measurement, the number and a conflict, and so does a remedy" {
  set_time_limit(120s)
  tab = open_saved(Job { ..in_velvet, finish: Finish { skirt: :kick_pleat }, chairs: 3 })
  enter(tab, "Seat depth", "45")
  expect notes(tab, "Seat cushion")[1]
    == "To free it: Change to the slipper chair "
      + "(losing a seat depth of 45 cm, and going down from 3 to 2 chairs)."

  tab.click("Wing chair")
  expect question(tab)[1]
    == "That would lose what you entered: a seat depth of 45 cm. "
      + "It would bring the set down from 3 to 2 chairs. "
      + "A skirt would hide the wing chair’s polished legs."
  take_offer(tab, "Leave off the skirt")
  expect chosen(tab).has("No skirt") and tab.value("Number of chairs") == "2"
  tab.click("Undo")
  expect sizes(tab)[1] == "45" and tab.value("Number of chairs") == "3"
}

test "a set that's short is taken at once, and offered the most chairs that the cloth will do" {
  set_time_limit(120s)
  tab = open_saved(Job { frame: :dining, cloth: Sample.linen.cloth(4000) })
  enter(tab, "Number of chairs", "6")
  expect verdict(tab) == "Not enough for 6 chairs" and not is_asking(tab)
  expect ways(tab) == ["Get 7.38 m of the cloth", "Cover just 3 chairs"]

  take_way(tab, "Cover just 3 chairs")
  expect verdict(tab) == "Enough cloth for 3 chairs" and figures(tab)[0] == "3.69 m"
  tab.click("Undo")
  expect tab.value("Number of chairs") == "6"

  enter(tab, "Length", "1.23")
  expect ways(tab) == ["Get 7.38 m of the cloth", "Cover just 1 chair"]
  enter(tab, "Length", "1.00")
  expect ways(tab) == ["Get 7.38 m of the cloth"]
}

test "an option's reason and remedy are for the whole set, and never drop a chair" {
  tab = open_saved(Job { frame: :dining, cloth: Sample.velvet.cloth(7380), chairs: 6 })
  tab.click("Kick pleats")
  expect offers(tab).all(it => not it.contains("chair"))
  take_offer(tab, offers(tab).last() else panic("there's always more cloth"))
  expect verdict(tab) == "Enough cloth for 6 chairs" and figures(tab)[2] == "0.00 m"
}

test "two of the largest settees each have a plain back in one piece" {
  set_time_limit(120s)
  finish = Finish { outside_back: :plain }
  measured = chair_at(:settee, [1000; 6])
  tab = open_saved(Job { frame: :settee, cloth: Sample.linen.cloth(900_000), finish, measured })
  expect rows_for(tab, "Outside back")
    == [Row("2", "Outside back", "243", "136", "0", "0", "plain cloth, sideways")]
  expect figures(tab)[3] == "2.43 m"
  enter(tab, "Number of chairs", "2")
  expect figures(tab)[3] == "4.86 m"
}
