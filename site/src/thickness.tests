// Tests that the page says how thick it takes a chair to be, since that isn't measured.
import test_tabs { BrowserTab, css, open_tab }
import ./helpers { Row, enter, listed, open_saved, printed }
import ./rules/cloth { Cloth, Sample }
import ./rules/frame { Frame }
import ./rules/job { Job }
import ./rules/jobs { chair_at }
import ./rules/units { in_cm, read_cm }

with test_tabs

const warning = "A stouter chair needs larger panels than those listed."

// What's said beside the measurements, which the printout has to say too.
fn assumed(tab: BrowserTab) -> Text {
  said = tab.texts(css("aside .assumed")).join(" ")
  expect printed(tab).contains(said)
  said
}

test "the page and the printout give the outside size, and the thicknesses that apply" {
  set_time_limit(120s)
  (arms, back) = ("arms 10 cm thick with a 17 cm roll", "a back 11 cm thick")
  tab = open_tab("/")
  expect assumed(tab)
    == "The panels are cut for a chair 74 cm wide and 69 cm deep outside. "
      + "That assumes {arms}, {back} and wings 29 cm deep. {warning}"

  tab.click("Club chair")
  expect assumed(tab)
    == "The panels are cut for a chair 76 cm wide and 73 cm deep outside. "
      + "That assumes {arms} and {back}. {warning}"

  enter(tab, "Seat width", "60")
  expect assumed(tab).contains("80 cm wide and 73 cm deep")

  for step in ["Start over", "No cushions", "Dining chair"] { tab.click(step) }
  expect assumed(tab)
    == "The panels are cut for a chair 47 cm wide and 55 cm deep outside. "
      + "That assumes {back}. {warning}"
}

// A listed panel's width between its seams, or none if the chair has no such panel.
fn sewn_width(rows: [Row], panel: Str) -> Int? {
  row = try rows.first_where(it => it.panel == panel)
  (try read_cm(row.width)) - 30
}

test "for any chair, they're the sizes that its listed panels were cut for" {
  set_time_limit(120s)
  frame = each(Frame.all)
  measured = chair_at(frame, each([0; 6], [731, 217, 409, 55, 600, 333], [1000; 6]))
  tab = open_saved(Job {
    frame,
    cloth: Cloth { ..Sample.linen.cloth(90_000), width: 3200 },
    measured,
  })

  (said, rows) = (tab.texts(css("aside .assumed")).join(" "), listed(tab))

  wide = sewn_width(rows, "Outside back") else panic("every chair has one")
  back = sewn_width(rows, "Back facing") else panic("every chair has two")
  expect said.contains("{in_cm(wide)} cm wide and {in_cm(measured.depth + back)} cm deep outside")
  expect said.contains("a back {in_cm(back)} cm thick") and said.ends_with(warning)

  arm = (wide - measured.width) / 2
  expect match sewn_width(rows, "Arm scroll") {
    some(roll) => said.contains("arms {in_cm(arm)} cm thick with a {in_cm(roll)} cm roll")
    none => not said.contains("arm")
  }

  // An outside wing has 3 cm more to be tacked down.
  expect match sewn_width(rows, "Outside wing") {
    some(wing) => said.contains("wings {in_cm(wing - 30)} cm deep")
    none => not said.contains("wing")
  }
}
