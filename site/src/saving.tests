// Tests of reloading, of jobs that were saved by older versions or by hand, and of two tabs.
import test_tabs { open_blank_tab, open_tab }
import ./helpers {
  chosen, enter, figures, is_asking, open_saved, question, sizes, take_offer, typical_sizes,
}
import ./rules/cloth { Cloth, Sample }
import ./rules/finish { Finish }
import ./rules/job { Job }
import ./rules/measurements { Chair }

with test_tabs

test "a job outlasts a reload, but a question that wasn't answered doesn't" {
  tab = open_tab("/")
  tab.click("Club chair")
  enter(tab, "Length", "6.25")
  before = (figures(tab), chosen(tab))
  tab.click("Linen")
  expect is_asking(tab)
  tab.reload()
  expect (figures(tab), chosen(tab)) == before and not is_asking(tab)
}

test "a saved job that breaks a rule isn't used" {
  tab = open_tab("/")
  tab.click("Club chair")
  saved = tab.stored(:local, "job") else panic("it was saved")
  (good, bad) = each(
    (`"run":"upright"`, `"run":"sideways"`),
    (`"width":1400`, `"width":0`),
    (`"plain_width":1400`, `"plain_width":749`),
    ("club", "sofa"),
  )
  tab.store(:local, "job", saved.replace(good, bad))
  tab.reload()
  expect figures(tab)[0] == "5.03 m" and chosen(tab).has("Up the roll")
}

test "a saved job that can no longer be run sideways still opens, and asks" {
  // This fitted while the back's motif was centered without regard to the cushion.
  tab = open_saved(Job {
    frame: :wing,
    cloth: Cloth { ..Sample.rosette.cloth(9000), width: 1100 },
    finish: Finish { run: :sideways, motif: :centered, cushions: :seat },
    measured: Chair { ..Chair.typical(:wing), leg: 200 },
  })

  expect question(tab)
    == ["Run the cloth sideways?", "Cut sideways, the inside back won’t fit a width of 110 cm."]
  if each(true, false) {
    tab.press("escape")
    expect chosen(tab)[4..6] == ["Centered on back and seat", "Whichever way fits"]
  } else {
    take_offer(tab, "Leave the motif as it falls")
    expect chosen(tab)[4..6] == ["As it falls", "Sideways"]
  }

  expect sizes(tab)[4] == "20"
    and tab.value("Usable width") == "110"
    and figures(tab)[1] == "9.00 m"
}

test "a change in another tab withdraws this one's question and its history" {
  (first, second) = (open_tab("/"), open_tab("/"))
  first.click("Plain cloth behind")
  first.click("Deep buttoning")
  expect is_asking(first)
  second.click("Club chair")
  expect not is_asking(first) and first.is_disabled("Undo")
  expect figures(first) == figures(second) and chosen(second).has("Plain cloth behind")
}

test "a saved chair that breaks a limit, or isn't of the job's frame, isn't used" {
  tab = open_tab("/")
  enter(tab, "Back height", "90")
  saved = tab.stored(:local, "job") else panic("it was saved")
  (good, bad) = each(
    (`"back":900`, `"back":1001`),
    (`"back":900`, `"back":439`),
    (`"wing","width"`, `"club","width"`),
  )
  tab.store(:local, "job", saved.replace(good, bad))
  tab.reload()
  expect sizes(tab) == typical_sizes
}

test "a job that was saved before chairs were measured opens as a typical one" {
  tab = open_blank_tab()
  cloth = `{"look":"linen","width":1400,"length":4000,"pattern":"plain","has_nap":false}`
  tab.store(:local, "job", `{"frame":"dining","cloth":` + cloth + `,"finish":{"run":"upright"}}`)
  tab.visit("/")
  expect sizes(tab) == ["47", "44", "50", "10", "38"] and figures(tab)[0] == "1.23 m"
  expect tab.value("Number of chairs") == "1"
}

test "a job that was saved before the plain cloth had a width opens with 140" {
  tab = open_blank_tab()
  cloth = `{"look":"linen","width":1400,"length":900000,"pattern":"plain","has_nap":false}`
  rest = `"finish":{"outside_back":"plain"},"measured":null,"chairs":6}`
  tab.store(:local, "job", `{"frame":"dining","cloth":` + cloth + "," + rest)
  tab.visit("/")
  expect tab.value("Plain cloth width") == "140" and figures(tab)[3] == "1.50 m"
}
