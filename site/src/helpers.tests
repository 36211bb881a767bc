// Reads the page back, for the page tests.
import json
import test_tabs { BrowserTab, css, open_blank_tab }
import ./rules/job { Job }

pub fn open_saved(job: Job) -> BrowserTab {
  tab = open_blank_tab()
  tab.store(:local, "job", json.encode(job))
  tab.visit("/")
  tab
}

pub fn figures(tab: BrowserTab) -> List<Text> { tab.texts(css(".verdict dd")) }

pub fn chosen(tab: BrowserTab) -> List<Text> { tab.texts(css(".option[aria-pressed=true] .name")) }

pub fn closed(tab: BrowserTab) -> List<Text> { tab.texts(css(".option.closed .name")) }

// What's written beside an option: its cost, or its reason and its remedy.
pub fn notes(tab: BrowserTab, option: Str) -> List<Text> {
  ["cost", "reason", "remedy"].flat_map(it => tab.texts(css("[aria-label='{option}'] .{it}")))
}

pub fn is_asking(tab: BrowserTab) -> Bool { tab.count(css("dialog")) == 1 }

pub fn offers(tab: BrowserTab) -> List<Text> { tab.texts(css("dialog .offer strong")) }

pub fn take_offer(tab: BrowserTab, offer: Str) {
  tab.click(css("dialog .offer strong", text: offer))
}

pub fn enter(tab: BrowserTab, field: Str, entry: Str) {
  tab.type(field, entry)
  tab.press_in(field, "enter")
}

// As a layout is drawn, x is across the roll and y is along it.
pub data Drawn { x: Int, y: Int, width: Int, height: Int }

pub fn rectangle(tab: BrowserTab, selector: Str) -> Drawn {
  read = ["x", "y", "width", "height"].map(
    name => (tab.attribute(css(selector), name) else "0").to_int() else panic("it's a number")
  )
  Drawn { x: read[0], y: read[1], width: read[2], height: read[3] }
}

pub fn outlines(tab: BrowserTab, roll: Str, class: Str) -> List<Drawn> {
  List.filled_by(
    tab.count(css("{roll} .piece")),
    i => rectangle(tab, "{roll} .piece:nth-of-type({i + 1}) .{class}"),
  )
}

pub fn listed(tab: BrowserTab) -> List<Text> {
  cells = tab.texts(css("#cutting-list tbody td"))
  List.filled_by(cells.size / 7, row => cells[7 * row..7 * row + 7].join("|"))
}
