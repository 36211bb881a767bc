// Tests of the cutting list: its order, its sizes and notes, and where it puts the motifs.
import test_tabs { BrowserTab, css, open_tab }
import ./helpers { Row, cut_sizes, enter, figures, listed, rows_for, take_offer }
import ./rules/units { read_cm }

with test_tabs

fn from_end(tab: BrowserTab) -> List<Int> {
  listed(tab).map(row => read_cm(row.from_end) else panic("it's a number"))
}

test "a heading sorts the cutting list upward, then downward, and then by number again" {
  tab = open_tab("/")
  (by_number, upward) = (listed(tab), from_end(tab).sorted())
  expect upward.size == 22 and upward.first() == 0 and upward.last() == 4510
  tab.click("From end")
  expect from_end(tab) == upward
  tab.click("From end")
  expect from_end(tab) == upward.reversed()
  tab.click("From end")
  expect listed(tab) == by_number
}

// For each piece of the panel that has a tulip this far from its left and top seams, its cut size
// and its note. There's a tulip 70 cm from the edge and 21 cm from the end.
fn with_a_tulip_at(tab: BrowserTab, panel: Str, right: Int, down: Int) -> List<Text> {
  rows_for(tab, panel).filter_map(row => {
    (start, near) = (try read_cm(row.from_end), try read_cm(row.from_edge))
    has_one = (near + 15 + right - 700) % 350 == 0 and (start + 15 + down - 210) % 420 == 0
    if has_one { some("{row.cut_size()}: {row.note}") } else { none }
  })
}

test "the inside back's motif is centered above a seat cushion, whatever leans on it" {
  set_time_limit(120s)
  tab = open_tab("/")
  expect tab.texts(css(".stamp")) == ["Enough cloth"]
  enter(tab, "Length", "12")
  for (cushions, down) in [
    ("Seat cushion", 455),
    ("Seat and back cushions", 455),
    ("No cushions", 510),
  ] {
    tab.click(css(".option[aria-label='{cushions}']"))
    expect with_a_tulip_at(tab, "Inside back", 370, down) == ["77 by 103: motif centered"]
  }
}

test "the arms and wings are centered on what shows, and listed as left and right" {
  set_time_limit(120s)
  tab = open_tab("/")
  enter(tab, "Length", "12")
  tab.click("Centered on every panel")
  for (panel, size, on_the_left, on_the_right, down) in [
    ("Inside arm", "71 by 69", 290, 390, 360),
    ("Outside arm", "64 by 31", 320, 290, 125),
    ("Inside wing", "42 by 52", 145, 245, 245),
    ("Outside wing", "35 by 52", 175, 145, 245),
  ] {
    expect with_a_tulip_at(tab, panel, on_the_left, down) == ["{size}: left, motif centered"]
    expect with_a_tulip_at(tab, panel, on_the_right, down) == ["{size}: right, motif centered"]
  }

  expect listed(tab).count(it => it.note.contains("left") or it.note.contains("right")) == 8
  expect tab.has_text(css("#cutting-list figcaption"), "as you face the chair")

  tab.click("No cushions")
  expect with_a_tulip_at(tab, "Inside arm", 290, 415) == ["71 by 69: left, motif centered"]
  expect with_a_tulip_at(tab, "Inside arm", 390, 415) == ["71 by 69: right, motif centered"]
}

test "an odd millimeter of seat depth goes behind each inside arm's motif" {
  set_time_limit(120s)
  tab = open_tab("/")
  enter(tab, "Length", "900")
  tab.click("Centered on every panel")
  enter(tab, "Seat depth", "58.1")
  expect cut_sizes(tab, "Inside arm") == ["71.1 by 69", "71.1 by 69"]
  expect with_a_tulip_at(tab, "Inside arm", 290, 360) == ["71.1 by 69: left, motif centered"]
  expect with_a_tulip_at(tab, "Inside arm", 391, 360) == ["71.1 by 69: right, motif centered"]
  expect figures(tab)[0] == "8.68 m"
}

fn inside_arms(tab: BrowserTab) -> List<Text> {
  rows_for(tab, "Inside arm").map(row => "{row.tag} is {row.width} wide: {row.note}")
}

test "joined arms are mirror images in a patterned cloth, and alike in a plain one" {
  set_time_limit(120s)
  (tab, caption) = (open_tab("/"), css("#cutting-list figcaption"))
  enter(tab, "Length", "900")
  tab.click("As it falls")
  enter(tab, "Seat depth", "80")
  enter(tab, "Usable width", "75")
  expect inside_arms(tab) == [
    "6a is 11 wide: left, joined to match",
    "6b is 70 wide: left, joined to match",
    "6c is 18 wide: left, joined to match",
    "6a is 18 wide: right, joined to match",
    "6b is 70 wide: right, joined to match",
    "6c is 11 wide: right, joined to match",
  ]
  expect tab.has_text(caption, "Left and right")

  tab.click("Linen")
  take_offer(tab, "Go ahead")
  enter(tab, "Usable width", "75")
  arm: List<Text> = ["6a is 12 wide: joined", "6b is 75 wide: joined", "6c is 12 wide: joined"]
  expect inside_arms(tab) == arm + arm and not tab.has_text(caption, "Left and right")
}

test "the inside back is listed as it was worked out by hand" {
  // It's 74 by 100 cm sewn, and the middle of what shows is 47 cm below the cut. That goes on the
  // tulip at 63 cm, in the middle of the roll.
  expect listed(open_tab("/"))[0]
    == Row("1", "Inside back", "77", "103", "16", "31.5", "motif centered")
}
