// Tests of pressing a sample's tile, and of what it asks before it replaces an entry.
import test_tabs { BrowserTab, css, open_tab }
import ./helpers { chosen, enter, figures, is_asking, offers, open_saved, question, take_offer }
import ./rules/cloth { Cloth, Sample }
import ./rules/job { Job }

with test_tabs

fn measures(tab: BrowserTab) -> List<Text> {
  ["Length", "Usable width", "Repeat along"].map(field => tab.value(field))
}

fn open_with_own_entries() -> BrowserTab {
  tab = open_tab("/")
  enter(tab, "Usable width", "120")
  enter(tab, "Repeat along", "64")
  tab
}

test "the chosen sample's tile asks before it replaces entries, and declining keeps them" {
  tab = open_with_own_entries()
  before = (tab.screen(), tab.stored(:local, "job"))
  tab.click("Tulip print")
  expect is_asking(tab)
  if each(true, false) { tab.click("Leave everything as it was") } else { tab.press("escape") }
  expect measures(tab) == ["5.50", "120", "64"]
  expect (tab.screen(), tab.stored(:local, "job")) == before
}

test "a sample's question names each entry and the new length, and accepting is one step to undo" {
  tab = open_with_own_entries()
  tab.click("Tulip print")
  expect question(tab) == [
    "Change to another tulip print cloth (140 cm wide, 42 cm repeat along)?",
    "That would lose what you entered: a usable width of 120 cm and a repeat along of 64 cm.",
  ]

  promise = tab.texts(css("dialog .offer small"))
  take_offer(tab, "Go ahead")
  expect measures(tab) == ["5.50", "140", "42"] and not is_asking(tab)
  expect promise == ["The layout then takes {figures(tab)[0]}."]
  tab.click("Undo")
  expect measures(tab) == ["5.50", "120", "64"]
}

test "a sample's one question covers both the entries and a conflict" {
  tab = open_with_own_entries()
  tab.click("Linen")
  expect question(tab) == [
    "Change to the linen cloth (140 cm wide, no repeat along)?",
    "That would lose what you entered: a usable width of 120 cm and a repeat along of 64 cm. "
      + "A plain cloth has no motif to center.",
  ]
  expect offers(tab) == ["Leave the motif as it falls"]

  take_offer(tab, "Leave the motif as it falls")
  expect measures(tab) == ["5.50", "140", ""] and not is_asking(tab)
  tab.click("Undo")
  expect measures(tab) == ["5.50", "120", "64"] and chosen(tab).has("Centered on back and seat")
}

test "a sample's tile acts at once if it keeps all that was entered" {
  tab = open_tab("/")
  enter(tab, "Length", "8")
  tab.click("Rosette")
  expect measures(tab) == ["8.00", "140", "20"] and not is_asking(tab)
  enter(tab, "Usable width", "137")
  tab.click("Ticking")
  expect measures(tab) == ["8.00", "137", ""] and not is_asking(tab)

  tab.click("Has a nap")
  tab.click("Tulip print")
  expect question(tab)
    == ["Change to the tulip print cloth (no nap)?", "That would lose what you entered: a nap."]
}

test "a pattern and the lack of a nap are entries, but a repeat that isn't in use is not" {
  velvet = Sample.damask.cloth(5000)
  cloth = Cloth {
    ..velvet,
    pattern: :stripe,
    repeat_along: 555,
    repeat_across: 333,
    has_nap: false,
  }

  tab = open_saved(Job { frame: :dining, cloth })
  tab.click("Cut velvet")
  expect question(tab)[1]
    == "That would lose what you entered: the pattern “Stripe”, a repeat across of 33.3 cm and no nap."
}

test "starting over doesn't ask before it replaces the cloth's entries" {
  tab = open_with_own_entries()
  tab.click("Start over")
  expect measures(tab) == ["5.50", "140", "42"] and not is_asking(tab)
}

test "a sample fills in its measurements, and keeps the customer's length" {
  tab = open_tab("/")
  enter(tab, "Length", "7")
  tab.click("Cut velvet")
  enter(tab, "Repeat along", "68.5")
  fields = ["Length", "Usable width", "Repeat along", "Repeat across"]
  expect fields.map(field => tab.value(field)) == ["7.00", "140", "68.5", "46.5"]
  expect tab.is_checked("Has a nap")
  enter(tab, "Repeat across", "35")
  expect fields.map(field => tab.value(field)) == ["7.00", "140", "68.5", "35"]
}
