// Tests of undoing, reloading and working in two tabs.
import test_tabs { open_tab }
import ./helpers { chosen, enter, figures, is_asking, open_saved, question, sizes, take_offer }
import ./rules/cloth { Cloth, Sample }
import ./rules/finish { Finish }
import ./rules/job { Job }
import ./rules/measurements { Chair }

with test_tabs

test "one Undo takes back a change and all that it dropped" {
  tab = open_tab("/")
  before = chosen(tab)
  tab.click("Deep buttoning")
  take_offer(tab, "Leave the motif as it falls")
  after = chosen(tab)
  tab.click("Undo")
  expect chosen(tab) == before and tab.is_disabled("Undo")
  tab.click("Redo")
  expect chosen(tab) == after and after != before
  tab.press("ctrl+z")
  tab.reload()
  expect chosen(tab) == before
}

test "a job outlasts a reload, but a question that wasn't answered doesn't" {
  tab = open_tab("/")
  tab.click("Club chair")
  enter(tab, "Length", "6.25")
  before = (figures(tab), chosen(tab))
  tab.click("Linen")
  expect is_asking(tab)
  tab.reload()
  expect (figures(tab), chosen(tab)) == before and not is_asking(tab)
}

test "starting over can be undone" {
  tab = open_tab("/")
  enter(tab, "Length", "6.25")
  tab.click("Start over")
  expect figures(tab)[1] == "5.50 m"
  tab.click("Undo")
  expect figures(tab)[1] == "6.25 m"
}

test "a saved job that breaks a rule isn't used" {
  tab = open_tab("/")
  tab.click("Club chair")
  saved = tab.stored(:local, "job") else panic("it was saved")
  (good, bad) = each(
    (`"run":"upright"`, `"run":"sideways"`),
    (`"width":1400`, `"width":0`),
    (`"plain_width":1400`, `"plain_width":749`),
    ("club", "sofa"),
  )
  tab.store(:local, "job", saved.replace(good, bad))
  tab.reload()
  expect figures(tab)[0] == "5.03 m" and chosen(tab).has("Up the roll")
}

test "a saved job that can no longer be run sideways still opens, and asks" {
  // This fitted while the back's motif was centered without regard to the cushion.
  tab = open_saved(Job {
    frame: :wing,
    cloth: Cloth { ..Sample.rosette.cloth(9000), width: 1100 },
    finish: Finish { run: :sideways, motif: :centered, cushions: :seat },
    measured: Chair { ..Chair.typical(:wing), leg: 200 },
  })

  expect question(tab)
    == ["Run the cloth sideways?", "Cut sideways, the inside back won’t fit a width of 110 cm."]
  if each(true, false) {
    tab.press("escape")
    expect chosen(tab)[4..6] == ["Centered on back and seat", "Whichever way fits"]
  } else {
    take_offer(tab, "Leave the motif as it falls")
    expect chosen(tab)[4..6] == ["As it falls", "Sideways"]
  }

  expect sizes(tab)[4] == "20"
    and tab.value("Usable width") == "110"
    and figures(tab)[1] == "9.00 m"
}

test "a change in another tab withdraws this one's question and its history" {
  (first, second) = (open_tab("/"), open_tab("/"))
  first.click("Plain cloth behind")
  first.click("Deep buttoning")
  expect is_asking(first)
  second.click("Club chair")
  expect not is_asking(first) and first.is_disabled("Undo")
  expect figures(first) == figures(second) and chosen(second).has("Plain cloth behind")
}

test "nothing that someone can do makes the page panic" {
  set_time_limit(120s)
  open_tab("/").run_random_steps(80)
}
