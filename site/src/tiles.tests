// Tests of pressing a sample's tile, once the upholsterer has made entries of his own.
import test_tabs { BrowserTab, css, open_tab }
import ./helpers { enter, is_asking }

with test_tabs

fn measures(tab: BrowserTab) -> List<Text> {
  ["Length", "Usable width", "Repeat along"].map(field => tab.value(field))
}

fn open_measured() -> BrowserTab {
  tab = open_tab("/")
  enter(tab, "Usable width", "120")
  enter(tab, "Repeat along", "64")
  tab
}

test "the chosen tile asks before it replaces entries, and declining keeps them" {
  tab = open_measured()
  before = (tab.screen(), tab.stored(:local, "job"))
  tab.click("Tulip print")
  expect is_asking(tab)
  if each(true, false) { tab.click("Leave everything as it was") } else { tab.press("escape") }
  expect measures(tab) == ["5.50", "120", "64"]
  expect (tab.screen(), tab.stored(:local, "job")) == before
}
