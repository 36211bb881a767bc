// Tests of covering several chairs at once.
import test_tabs { css }
import ./helpers {
  enter, figures, listed, offers, open_saved, printed, rows_for, take_offer, verdict,
}
import ./rules/cloth { Sample }
import ./rules/job { Job }
import ./rules/jobs { dining_in_velvet }

with test_tabs

test "six dining chairs are quoted, listed, saved and printed as a set" {
  set_time_limit(120s)
  tab = open_saved(dining_in_velvet)
  expect verdict(tab) == "Enough cloth for 1 chair" and figures(tab)[0] == "2.605 m"
  enter(tab, "Number of chairs", "6")
  tab.reload()
  expect verdict(tab) == "Enough cloth for 6 chairs" and figures(tab)[0] == "13.485 m"
  expect tab.texts(css(".tile small"))[..2] == ["13.485 m", "asks first"]

  expect listed(tab).size == 48
  for (tag, panel, size) in [("1", "Inside back", "50 by 75"), ("4", "Seat", "50 by 57")] {
    rows = rows_for(tab, panel)
    expect rows.all(row => row.tag == tag and row.cut_size() == size)
    expect rows.map(row => row.note) == List.filled_by(6, i => "chair {i + 1}, motif centered")
  }

  tab.hover(css(".balloon text", text: "3"))
  expect tab.texts(css("#exploded mark"))
    == ["No. 3, back facing: cut 12, which is 2 for each chair."]
  expect printed(tab).starts_with("Dining chair. Number of chairs: 6. Seat width")
}

test "an option's reason and remedy are for the whole set, and never drop a chair" {
  tab = open_saved(Job { frame: :dining, cloth: Sample.velvet.cloth(7380), chairs: 6 })
  tab.click("Kick pleats")
  expect offers(tab).all(it => not it.contains("chair"))
  take_offer(tab, offers(tab).last() else panic("there's always more cloth"))
  expect verdict(tab) == "Enough cloth for 6 chairs" and figures(tab)[2] == "0.00 m"
}
