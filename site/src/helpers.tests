// Reads the page back, for the page tests.
import test_tabs { BrowserTab, css }

pub fn figures(tab: BrowserTab) -> List<Text> { tab.texts(css(".verdict dd")) }

pub fn chosen(tab: BrowserTab) -> List<Text> { tab.texts(css(".option[aria-pressed=true] .name")) }

pub fn closed(tab: BrowserTab) -> List<Text> { tab.texts(css(".option.closed .name")) }

// What's written beside an option: its cost, or its reason and its remedy.
pub fn notes(tab: BrowserTab, option: Str) -> List<Text> {
  ["cost", "reason", "remedy"].flat_map(it => tab.texts(css("[aria-label='{option}'] .{it}")))
}

pub fn is_asking(tab: BrowserTab) -> Bool { tab.count(css("dialog")) == 1 }

pub fn offers(tab: BrowserTab) -> List<Text> { tab.texts(css("dialog .offer strong")) }

pub fn take_offer(tab: BrowserTab, offer: Str) {
  tab.click(css("dialog .offer strong", text: offer))
}

pub fn enter(tab: BrowserTab, field: Str, entry: Str) {
  tab.type(field, entry)
  tab.press_in(field, "enter")
}
