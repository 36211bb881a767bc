// Reads from the cutting list where the tulips fall on a centered panel.
import test_tabs { BrowserTab, css, open_tab }
import ./helpers { enter, listed, rows_for }
import ./rules/units { read_cm }

with test_tabs

// For each piece of the panel that has a tulip this far from its left and top seams, its cut size
// and its note. There's a tulip 70 cm from the edge and 21 cm from the end.
fn with_a_tulip_at(tab: BrowserTab, panel: Str, right: Int, down: Int) -> List<Text> {
  rows_for(tab, panel).filter_map(row => {
    (start, near) = (try read_cm(row.from_end), try read_cm(row.from_edge))
    has_one = (near + 15 + right - 700) % 350 == 0 and (start + 15 + down - 210) % 420 == 0
    if has_one { some("{row.cut_size()}: {row.note}") } else { none }
  })
}

test "the inside back's motif is centered above a seat cushion, whatever leans on it" {
  set_time_limit(120s)
  tab = open_tab("/")
  expect tab.texts(css(".stamp")) == ["Enough cloth"]
  enter(tab, "Length", "12")
  for (cushions, down) in [
    ("Seat cushion", 455),
    ("Seat and back cushions", 455),
    ("No cushions", 510),
  ] {
    tab.click(css(".option[aria-label='{cushions}']"))
    expect with_a_tulip_at(tab, "Inside back", 370, down) == ["77 by 103: motif centered"]
  }
}

test "the arms and wings are centered on what shows, and listed as left and right" {
  set_time_limit(120s)
  tab = open_tab("/")
  enter(tab, "Length", "12")
  tab.click("Centered on every panel")
  for (panel, size, on_the_left, on_the_right, down) in [
    ("Inside arm", "71 by 69", 290, 390, 360),
    ("Outside arm", "64 by 31", 320, 290, 125),
    ("Inside wing", "42 by 52", 145, 245, 245),
    ("Outside wing", "35 by 52", 175, 145, 245),
  ] {
    expect with_a_tulip_at(tab, panel, on_the_left, down) == ["{size}: left, motif centered"]
    expect with_a_tulip_at(tab, panel, on_the_right, down) == ["{size}: right, motif centered"]
  }

  expect listed(tab).count(it => it.note.contains("left") or it.note.contains("right")) == 8
  expect tab.has_text(css("#cutting-list figcaption"), "as you face the chair")

  tab.click("No cushions")
  expect with_a_tulip_at(tab, "Inside arm", 290, 415) == ["71 by 69: left, motif centered"]
  expect with_a_tulip_at(tab, "Inside arm", 390, 415) == ["71 by 69: right, motif centered"]
}
