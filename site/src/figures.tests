// Reads the drawings and the cutting list back from the page, and holds them to the rules.
import test_tabs { BrowserTab, css, open_tab, wait }
import ./helpers { Drawn, enter, figures, listed, open_with, outlines, rectangle, tags_on }
import ./rules/units { in_cm, in_meters }

with test_tabs

// The controls that are pressed for each of four jobs.
const jobs: List<List<Text>> = [
  ["Bias piping"],
  ["Settee", "Seat and back cushions", "Box pleats", "Straight piping", "Plain cloth behind"],
  ["Club chair", "As it falls", "Linen", "Whichever way fits", "Deep buttoning", "Kick pleats"],
  ["Settee", "Rosette", "Whichever way fits"],
]

test "the pieces that are drawn are apart, have seam allowance, and end at the quoted length" {
  set_time_limit(120s)
  tab = open_with("40", pressed: each(jobs))
  (cuts, seams) = (outlines(tab, "#own-roll", "cut"), outlines(tab, "#own-roll", "seam"))
  expect figures(tab)[0] == "{in_meters(cuts.map(cut => cut.y + cut.height).max() else 0)} m"
  expect tab.texts(css("#own-roll .dimension text")) == [figures(tab)[0]]

  for i, a in cuts {
    expect a.x >= 0 and a.y >= 0 and a.x + a.width <= 1400
    expect seams[i]
      == Drawn { x: a.x + 15, y: a.y + 15, width: a.width - 30, height: a.height - 30 }
    for b in cuts[..i] {
      expect a.x + a.width <= b.x
        or b.x + b.width <= a.x
        or a.y + a.height <= b.y
        or b.y + b.height <= a.y
    }
  }
}

test "the cutting list gives each drawn piece's tag, size and place" {
  set_time_limit(120s)
  tab = open_with("40", pressed: each(jobs))
  rows = listed(tab).filter(row => not row.is_plain())
  cuts = outlines(tab, "#own-roll", "cut")
  tags = tags_on(tab, "#own-roll", cuts)
  expect rows.size == cuts.size and tags.all(it => it.size == 1)

  for i, cut in cuts {
    (across, along) = (in_cm(cut.width), in_cm(cut.height))
    expect 1 == rows.count(row => {
      size = if row.is_sideways() { "{along} by {across}" } else { "{across} by {along}" }
      row.tag == tags[i][0].label
        and row.cut_size() == size
        and row.from_end == in_cm(cut.y)
        and row.from_edge == in_cm(cut.x)
    })
  }
}

test "the exploded drawing has the same numbers as the layouts" {
  set_time_limit(120s)
  tab = open_with("40", pressed: each(jobs))
  tags = tab.texts(css(".tag")).map(tag => tag.to_int() else tag[..tag.size - 1].to_int() else 0)
  balloons = tab.texts(css(".balloon")).map(it => it.to_int() else -1)
  expect Set.of(balloons) == Set.of(tags)
}

test "a settee's back is joined from three pieces, until the cloth is run sideways" {
  tab = open_with("40", pressed: ["Settee", "As it falls", "Linen"])
  expect tab.texts(css("#cutting-list td b"))[..4] == ["1a", "1b", "1c", "2a"]
  expect tab.count(css("#finished .join")) > 0
  expect tab.count(css(".tag path[transform='rotate(-90)']")) == tab.count(css(".tag"))

  tab.click("Sideways")
  expect tab.texts(css("#cutting-list td b"))[..2] == ["1", "2"]
  expect tab.count(css("#finished .join")) == 0
  expect tab.count(css(".tag path[transform='rotate(0)']")) == tab.count(css(".tag"))
}

test "a panel that's pointed at lights up everywhere, and a click keeps it lit" {
  tab = open_tab("/")
  tab.hover(css(".balloon text", text: "12"))
  expect tab.texts(css("#exploded mark")) == ["No. 12, seat cushion: cut 2."]
  expect tab.count(css(".piece.lit")) == 2 and tab.texts(css("tr.lit b")) == ["12", "12"]
  tab.hover(css("h1"))
  expect tab.count(css(".lit")) == 0

  tab.click(css(".balloon text", text: "12"))
  tab.click("Club chair")
  expect tab.texts(css("#exploded mark")) == ["No. 9, seat cushion: cut 2."]
  tab.click("No cushions")
  expect tab.count(css(".lit")) == 0
}

test "the inside back is drawn over a tulip, under its own tag, and on the chair" {
  tab = open_tab("/")

  // A tulip is in the middle of this tile, so there's one at 70 cm across and 21 + 42 cm along.
  expect rectangle(tab, "#weave-0") == Drawn { x: 525, y: 0, width: 350, height: 420 }
  expect tab.has_text(css("#own-roll figcaption"), "zero 21\u{a0}cm before a motif’s center")
  expect outlines(tab, "#own-roll", "cut")[0] == Drawn { x: 315, y: 160, width: 770, height: 1030 }
  expect tab.texts(css(".tag[transform^='translate(675 -700)']")) == ["1"]

  // Fig. 2 places the cloth by the middle of the whole back, which is 5.5 cm below the tulip.
  expect tab.count(css("#finished [transform$='translate(-700 -685)'][fill='url(#weave-0)']")) > 0
}

test "the finished chair shows plain cloth only where it's used" {
  tab = open_tab("/")
  plain = css("#finished [fill='url(#weave-1)']")
  expect tab.count(plain) == 0
  tab.click("Plain cloth beneath")
  expect tab.count(plain) == 1
}

fn shows_whole(tab: BrowserTab, roll: Str) -> Bool {
  frame = tab.bounding_box(css("{roll} .zoomable-frame"))
  drawn = tab.bounding_box(css("{roll} .roll"))
  [
    drawn.x - frame.x,
    drawn.y - frame.y,
    drawn.width - frame.width,
    drawn.height - frame.height,
  ].all(pixels => pixels.abs() < 1.0)
}

test "the whole layout is printed, even while it's zoomed in" {
  set_time_limit(120s)
  tab = open_tab("/")
  tab.click("Zoom in")
  wait(1s)
  tab.set_printing(true)
  expect shows_whole(tab, "#own-roll")
}

test "each roll is shown whole wherever it has no buttons to zoom out with" {
  set_time_limit(120s)
  (tab, roll) = (open_with("40", pressed: ["Plain cloth behind"]), each("#own-roll", "#plain-roll"))
  tab.resize(800, 600)
  tab.click(css("{roll} [aria-label='Zoom in']"))
  tab.press_in(css("{roll} .zoomable-frame"), "right")
  wait(1s)
  expect not shows_whole(tab, roll) and tab.is_visible(css("{roll} .zoomable-buttons"))

  is_printed = each(false, true)
  if is_printed { tab.set_printing(true) } else { tab.resize(600, 800) }
  expect shows_whole(tab, roll) and not tab.is_visible(css("{roll} .zoomable-buttons"))
}

test "a long roll's tape runs on through its stretches, and the cloth's end is marked once" {
  tab = open_with("40", pressed: ["Settee"])
  enter(tab, "Length", "6")
  expect tab.count(css(".stretch")) == 3 and tab.count(css(".continued")) == 2
  expect tab.texts(css(".tape text"))[..11] == List.filled_by(11, meter => "{meter} m")
  expect tab.texts(css(".cloth-end")) == ["The cloth ends at 6.00 m"]
  marks =
    [1, 2, 3].map(it => tab.count(css(".stretch:nth-of-type({it}) :is(.cloth-end, .missing)")))
  expect marks == [0, 2, 1]
}

test "the page says where to measure a patterned cloth from" {
  tab = open_tab("/")
  expect tab.has_text(css("aside"), "length from 21\u{a0}cm before a motif’s center")
  expect tab.has_text(css("#own-roll figcaption"), "center has to be 70\u{a0}cm from the edge")
}
