// Tests of the page as a whole.
import test_tabs { BrowserTab, css, open_tab }
import ./helpers {
  Row, closed, enter, figures, is_asking, listed, notes, open_saved, open_with, take_offer, verdict,
}
import ./rules/cloth { Sample }
import ./rules/finish { Finish }
import ./rules/job { Job }

with test_tabs

test "the first job has enough cloth" {
  tab = open_tab("/")
  expect tab.texts(css(".stamp")) == ["Enough cloth"]
  expect figures(tab) == ["5.03 m", "5.50 m", "0.47 m"]
  expect tab.texts(css(".dimension")) == ["5.03 m"]
  expect tab.count(css("#own-roll .cut")) == 22
}

test "README.md's example runs as shown" {
  set_time_limit(120s)
  tab = open_with("5.6")
  enter(tab, "Usable width", "137")
  tab.click("Club chair")
  enter(tab, "Seat width", "60")
  expect verdict(tab) == "Enough cloth for 1 chair" and figures(tab)[0] == "5.38 m"
  expect notes(tab, "Kick pleats") == [
    "That would take 6.185 m, and there’s only 5.60 m.",
    "To free it: Put plain cloth on the outside back.",
  ]

  tab.click("Kick pleats")
  take_offer(tab, "Put plain cloth on the outside back")
  tab.set_printing(true)
  expect figures(tab) == ["5.36 m", "5.60 m", "0.24 m", "0.81 m"]
  expect [".ticket", "#exploded", "#finished", "#own-roll", "#plain-roll", "#cutting-list"].all(
    it => tab.is_visible(css(it))
  )
  expect listed(tab).size == 20
  expect listed(tab)[..2] == [
    Row("1", "Inside back", "83", "81", "279", "27", "motif centered"),
    Row("2", "Outside back", "83", "81", "0", "0", "plain cloth"),
  ]
}

test "a dining chair in linen takes the length that was worked out by hand" {
  tab = open_tab("/")
  for step in ["As it falls", "No cushions", "Dining chair", "Linen"] { tab.click(step) }

  // The back, the outside back and the seat are each 50 cm wide, so only two go side by side. The
  // two shorter ones go end to end, at 66 cm and 57 cm, until the cloth takes all three.
  expect figures(tab) == ["1.23 m", "5.50 m", "4.27 m"]
  enter(tab, "Usable width", "280")
  expect figures(tab)[0] == "0.75 m"
}

// Unlike `texts`, `screen` tells a no-break space from an ordinary one.
test "no line in the question box can begin with the unit of a length" {
  tab = open_with("5.40")
  tab.resize(1440, 900)
  tab.click("Bias piping")
  for start in [
    "would take 5.45", "only 5.40", "takes 4.93", "takes 4.955", "Get 5.45", "takes 5.45",
  ] {
    expect tab.screen().contains("{start}\u{a0}m")
  }
}

// Each number on the page that has an ordinary space before its unit.
fn breakable_lengths(tab: BrowserTab) -> List<Text> {
  screen = tab.screen()
  parts = screen.split(' ').list()
  var found = List<Text>()
  for i in 1..parts.size {
    (number, rest) = (parts[i - 1], parts[i])
    unit = rest[..rest.bytes.skip(0, letters)]
    if number.bytes.last() is some('0'..='9') and unit is "m" | "cm" | "mm" {
      found.push("{number} {unit}")
    }
  }

  found
}

const letters = ascii_set_where(c => c is 'a'..='z')

test "every length on the page is kept with its unit" {
  set_time_limit(120s)
  tab = open_tab("/")

  // These bring out the captions, the notes, a shortage, a refusal and a cloth that's too narrow.
  for step in ["Rosette", "Piping in plain cloth"] { tab.click(step) }
  enter(tab, "Usable width", "100")
  enter(tab, "Length", "none")
  expect tab.count(css(".shortage, .refusal, #plain-roll")) == 3
  expect breakable_lengths(tab) == []

  for option in closed(tab) {
    tab.click(option)
    expect is_asking(tab) and breakable_lengths(tab) == []
    tab.press("escape")
  }
}

test "six meters will do for a box-pleated dining chair, whose layout ignores the length" {
  finish = Finish { skirt: :box_pleat, piping: :bias }
  tab = open_saved(Job { frame: :dining, cloth: Sample.tulip.cloth(6000), finish })
  expect tab.texts(css(".stamp")) == ["Enough cloth"]
  before = listed(tab)
  for length in ["1.00", "900"] {
    enter(tab, "Length", length)
    expect listed(tab) == before
  }

  tab.reload()
  expect listed(tab) == before
}

test "nothing that someone can do makes the page panic" {
  set_time_limit(120s)
  open_tab("/").run_random_steps(80)
}
