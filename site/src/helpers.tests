// Opens the page, works it and reads it back, for the page tests.
import json
import test_tabs { BrowserTab, css, open_blank_tab, open_tab }
import ./rules/job { Job }
import ./rules/measurements { Measurement }

pub fn open_saved(job: Job) -> BrowserTab {
  tab = open_blank_tab()
  tab.store(:local, "job", json.encode(job))
  tab.visit("/")
  tab
}

// The first job with this length of cloth, once each of these controls has been pressed.
pub fn open_with(length: Str, pressed: [Text] = []) -> BrowserTab {
  tab = open_tab("/")
  enter(tab, "Length", length)
  for control in pressed { tab.click(control) }
  expect not is_asking(tab)
  tab
}

// Measuring something moves a test to Chromium, where things have places and fields have an undo.
pub fn open_in_chromium(width: Int? = none) -> BrowserTab {
  tab = open_tab("/")
  if width is some(pixels) { tab.resize(pixels, 900) }
  expect tab.bounding_box(css("aside")).width > 0.0
  tab
}

pub fn figures(tab: BrowserTab) -> List<Text> { tab.texts(css(".verdict dd")) }

pub fn verdict(tab: BrowserTab) -> Text { tab.texts(css(".stamp, .verdict .set")).join(" ") }

// The first job's measurements, as `sizes` reads them.
pub const typical_sizes: List<Text> = ["54", "58", "78", "13", "24", "29"]

// The chair's measurements, in the order of their fields.
pub fn sizes(tab: BrowserTab) -> List<Text> {
  labels = ["Seat width", "Seat depth", "Back height", "Border height", "Leg height", "Arm height"]
  labels.filter(it => tab.count(css("input[aria-label='{it}']")) == 1).map(it => tab.value(it))
}

pub fn chosen(tab: BrowserTab) -> List<Text> { tab.texts(css(".option[aria-pressed=true] .name")) }

pub fn closed(tab: BrowserTab) -> List<Text> { tab.texts(css(".option.closed .name")) }

// What's written beside an option: its cost, or its reason and its remedy.
pub fn notes(tab: BrowserTab, option: Str) -> List<Text> {
  ["cost", "reason", "remedy"].flat_map(it => tab.texts(css("[aria-label='{option}'] .{it}")))
}

pub fn is_asking(tab: BrowserTab) -> Bool { tab.count(css("dialog")) == 1 }

pub fn question(tab: BrowserTab) -> List<Text> { tab.texts(css("#question, #question-reason")) }

pub fn offers(tab: BrowserTab) -> List<Text> { tab.texts(css("dialog .offer strong")) }

pub fn take_offer(tab: BrowserTab, offer: Str) {
  tab.click(css("dialog .offer strong", text: offer))
}

pub fn ways(tab: BrowserTab) -> List<Text> { tab.texts(css(".shortage strong")) }

pub fn take_way(tab: BrowserTab, way: Str) { tab.click(css(".shortage strong", text: way)) }

pub fn refusals(tab: BrowserTab) -> List<Text> { tab.texts(css(".refusal")) }

// The job in words, as it's printed.
pub fn printed(tab: BrowserTab) -> Text {
  tab.set_printing(true)
  ticket = tab.texts(css(".ticket"))[0]
  tab.set_printing(false)
  ticket
}

pub fn enter(tab: BrowserTab, field: Str, entry: Str) {
  tab.type(field, entry)
  tab.press_in(field, "enter")
}

pub fn measure(tab: BrowserTab, entries: [Int]) {
  for i, entry in entries { enter(tab, Measurement.all[i].label, "{entry}") }
}

// As a layout is drawn, x is across the roll and y is along it.
pub data Drawn { x: Int, y: Int, width: Int, height: Int }

pub fn rectangle(tab: BrowserTab, selector: Str) -> Drawn {
  read = ["x", "y", "width", "height"].map(
    name => (tab.attribute(css(selector), name) else "0").to_int() else panic("it's a number")
  )
  Drawn { x: read[0], y: read[1], width: read[2], height: read[3] }
}

// A piece that's drawn on both sides of a break is given once.
pub fn outlines(tab: BrowserTab, roll: Str, class: Str) -> List<Drawn> {
  var found = List<Drawn>()
  for stretch in 1..=tab.count(css("{roll} .stretch")) {
    pieces = "{roll} .stretch:nth-of-type({stretch}) .piece"
    drawn = List.filled_by(
      tab.count(css(pieces)),
      i => rectangle(tab, "{pieces}:nth-of-type({i + 1}) .{class}"),
    )
    found += drawn.filter(it => not found.has(it))
  }

  found
}

pub data DrawnTag { label: Text, is_upright: Bool }

// The tags that are centered on each outline. A strip with none shares that of a strip beside it.
pub fn tags_on(tab: BrowserTab, roll: Str, pieces: [Drawn]) -> List<List<DrawnTag>> {
  var found = pieces.map(_ => List<DrawnTag>())
  for stretch in 1..=tab.count(css("{roll} .stretch")) {
    tags = "{roll} .stretch:nth-of-type({stretch}) .tag"
    for i, label in tab.texts(css(tags)) {
      tag = "{tags}:nth-of-type({i + 1})"
      is_upright = tab.attribute(css("{tag} path"), "transform") == "rotate(-90)"
      (x, y) = place_of(tab, tag)
      at = pieces.find_where(it => it.x <= x < it.x + it.width and it.y <= y < it.y + it.height)
      found[at else panic("tag {label} is on no piece")].push(DrawnTag { label, is_upright })
    }
  }

  for _ in pieces {
    for at, piece in pieces {
      for other, beside in pieces {
        if found[at].is_empty() and are_strips_abreast(piece, beside) { found[at] = found[other] }
      }
    }
  }

  found
}

fn are_strips_abreast(a: Drawn, b: Drawn) -> Bool {
  (across, along) = ((a.x - b.x).abs(), (a.y - b.y).abs())
  (a.width == 40 and b.width == 40 and across == 40 and along <= 600)
    or (a.height == 40 and b.height == 40 and along == 40 and across <= 600)
}

fn place_of(tab: BrowserTab, selector: Str) -> (Int, Int) {
  transform = tab.attribute(css(selector), "transform") else panic("it's moved into place")
  numbers =
    transform.replace("translate(", "").cut(')').0.split(' ').list().filter_map(it => it.to_int())
  (-numbers[1], numbers[0])
}

// A row of the cutting list, as it's written there.
pub data Row {
  tag: Text,
  panel: Text,
  width: Text,
  height: Text,
  from_end: Text,
  from_edge: Text,
  note: Text,
}

pub fn Row.new(
  tag: Str,
  panel: Str,
  width: Str,
  height: Str,
  from_end: Str,
  from_edge: Str,
  note: Str,
) -> Row {
  Row { tag, panel, width, height, from_end, from_edge, note }
}

pub fn Row.cut_size(self) -> Text { "{@width} by {@height}" }

pub fn Row.is_plain(self) -> Bool { @note.contains("plain cloth") }

pub fn Row.is_sideways(self) -> Bool { @note.contains("sideways") }

pub fn listed(tab: BrowserTab) -> List<Row> {
  cells = tab.texts(css("#cutting-list tbody td"))
  List.filled_by(cells.size / 7, row => {
    [tag, panel, width, height, from_end, from_edge, note] =
      cells[7 * row..7 * row + 7] else panic("a row has seven cells")
    Row { tag, panel, width, height, from_end, from_edge, note }
  })
}

pub fn rows_for(tab: BrowserTab, panel: Str) -> List<Row> {
  listed(tab).filter(row => row.panel == panel)
}

pub fn plain_rows(tab: BrowserTab) -> List<Row> { listed(tab).filter(row => row.is_plain()) }

pub fn cut_sizes(tab: BrowserTab, panel: Str) -> List<Text> {
  rows_for(tab, panel).map(row => row.cut_size())
}
