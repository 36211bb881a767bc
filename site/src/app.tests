import test_tabs { BrowserTab, css, open_tab }
import ./helpers {
  chosen, closed, enter, figures, is_asking, listed, notes, offers, open_saved, open_with,
  take_offer, take_way, ways,
}
import ./rules/cloth { Sample }
import ./rules/finish { Finish }
import ./rules/job { Job }

with test_tabs

test "the first job has enough cloth" {
  tab = open_tab("/")
  expect tab.texts(css(".stamp")) == ["Enough cloth"]
  expect figures(tab) == ["5.03 m", "5.50 m", "0.47 m"]
  expect tab.texts(css(".dimension")) == ["5.03 m"]
  expect tab.count(css("#own-roll .cut")) == 22
}

test "centering the motif eats the length that bias piping needs" {
  tab = open_with("5.40")
  expect notes(tab, "Bias piping") == [
    "That would take 5.45 m, and there’s only 5.40 m.",
    "To free it: Put plain cloth on the outside back.",
  ]

  expect notes(tab, "As it falls") == ["saves 0.35 m"]
  tab.click("As it falls")
  expect figures(tab)[0] == "4.68 m"

  expect notes(tab, "Bias piping") == ["+0.44 m"]
  tab.click("Bias piping")
  expect figures(tab)[0] == "5.12 m" and not is_asking(tab)
  expect closed(tab).has("Centered on back and seat")
}

test "making the named change by hand frees the option" {
  tab = open_with("5.40")
  expect closed(tab).has("Bias piping")
  tab.click("Plain cloth behind")
  expect not closed(tab).has("Bias piping")

  // The outside back is 77 cm wide as cut, and plain cloth can be run sideways.
  expect figures(tab)[3] == "0.77 m"
  expect tab.texts(css("#plain-roll .tag")) == ["2"]
  expect not tab.texts(css("#own-roll .tag")).has("2")
}

test "a closed option asks, and an offer makes both changes" {
  tab = open_tab("/")
  tab.click("Deep buttoning")
  expect tab.is_visible("Deep-button the back?")
  expect offers(tab) == ["Leave the motif as it falls"]
  promise = tab.texts(css("dialog .offer small"))

  take_offer(tab, "Leave the motif as it falls")
  expect not is_asking(tab)
  expect chosen(tab)[..5]
    == ["Seat cushion", "Deep buttoning", "No skirt", "No piping", "As it falls"]
  expect promise == ["Drops “Centered on back and seat”. The layout then takes {figures(tab)[0]}."]
}

test "the second offer is as good as the first" {
  tab = open_with("5.40")
  tab.click("Bias piping")
  expect offers(tab) == [
    "Put plain cloth on the outside back",
    "Put plain cloth under the cushion",
    "Get 5.45 m of the cloth",
  ]
  take_offer(tab, "Put plain cloth under the cushion")
  expect chosen(tab)[3..] == [
    "Bias piping",
    "Centered on back and seat",
    "Up the roll",
    "Customer’s cloth behind",
    "Plain cloth beneath",
  ]
}

test "declining any closed option, by the button or by Escape, leaves the page as it was" {
  set_time_limit(120s)
  tab = open_with("5.40")
  before = tab.screen()
  expect closed(tab).size == 9
  for option in closed(tab) {
    tab.click(option)
    tab.click("Leave everything as it was")
    expect tab.screen() == before
    tab.click(option)
    expect is_asking(tab)
    tab.press("escape")
    expect tab.screen() == before
  }
}

test "a dining chair in linen takes the length that was worked out by hand" {
  tab = open_tab("/")
  for step in ["As it falls", "No cushions", "Dining chair", "Linen"] { tab.click(step) }

  // The back, the outside back and the seat are each 50 cm wide, so only two go side by side. The
  // two shorter ones go end to end, at 66 cm and 57 cm, until the cloth takes all three.
  expect figures(tab) == ["1.23 m", "5.50 m", "4.27 m"]
  enter(tab, "Usable width", "280")
  expect figures(tab)[0] == "0.75 m"
}

test "each frame takes the length on its tile" {
  tab = open_tab("/")
  tab.click("No cushions")
  promised = tab.texts(css(".tile small"))
  for i, frame in ["Dining chair", "Slipper chair", "Club chair", "Wing chair", "Settee"] {
    tab.click(frame)
    expect figures(tab)[0] == promised[i]
  }
}

test "a cloth that's a millimeter short isn't enough, and no choice is dropped for it" {
  tab = open_tab("/")
  before = chosen(tab)
  enter(tab, "Length", "5.03")
  expect tab.texts(css(".stamp")) == ["Enough cloth"] and figures(tab)[2] == "0.00 m"
  enter(tab, "Length", "5,029 m")
  expect tab.texts(css(".stamp")) == ["Not enough"] and figures(tab)[2] == "0.001 m"
  expect chosen(tab) == before and not is_asking(tab)
}

test "an entry that isn't a measurement is refused, and says why" {
  tab = open_tab("/")
  enter(tab, "Usable width", each("", "wide", "-140", "74.9", "1400", "140.25"))
  expect tab.has_text(css(".refusal"), "Give 75 to 320\u{a0}cm")
  expect tab.value("Usable width") == "140" and figures(tab)[0] == "5.03 m"
  tab.click("Ticking")
  expect tab.count(css(".refusal")) == 0
}

test "a sample fills in its measurements, and keeps the customer's length" {
  tab = open_tab("/")
  enter(tab, "Length", "7")
  tab.click("Cut velvet")
  enter(tab, "Repeat along", "68.5")
  fields = ["Length", "Usable width", "Repeat along", "Repeat across"]
  expect fields.map(field => tab.value(field)) == ["7.00", "140", "68.5", "46.5"]
  expect tab.is_checked("Has a nap")
  enter(tab, "Repeat across", "35")
  expect fields.map(field => tab.value(field)) == ["7.00", "140", "68.5", "35"]
}

test "declining a conflicting cloth puts its field back too" {
  tab = open_tab("/")
  for step in ["As it falls", "Linen", "Sideways"] { tab.click(step) }
  before = tab.screen()
  match each(0..4) {
    0 => tab.click("Has a nap")
    1 => tab.type("Pattern", "Upright")
    2 => enter(tab, "Usable width", "90")
    else => tab.click("Plain velvet")
  }

  expect tab.has_text(css("dialog"), "Drops “Sideways”.")
  tab.click("Leave everything as it was")
  expect tab.screen() == before and not tab.is_checked("Has a nap")
  expect tab.value("Pattern") == "plain" and tab.value("Usable width") == "140"
}

test "a frame names every choice that it would drop, even one that only follows from another" {
  tab = open_tab("/")
  tab.click("Plain cloth beneath")
  tab.click("Dining chair")
  expect tab.has_text(css("dialog"), "Drops “Seat cushion” and “Plain cloth beneath”.")
  tab.click(css("dialog .offer"))
  expect chosen(tab).has("Centered on back and seat") and chosen(tab).has("No cushions")
  expect chosen(tab)[7] == "Customer’s cloth beneath"
}

test "a short cloth is marked on the roll, and each suggestion makes it enough" {
  tab = open_tab("/")
  enter(tab, "Length", "4.2")
  expect figures(tab) == ["5.03 m", "4.20 m", "0.83 m"]
  expect tab.attribute(css(".missing"), "y") == "4200"
  expect tab.attribute(css(".missing"), "height") == "830"

  // A choice that helps stays open, even though it isn't enough by itself.
  expect notes(tab, "As it falls") == ["saves 0.35 m"]

  expect ways(tab) == [
    "Put plain cloth on the outside back and put plain cloth under the cushion",
    "Get 5.03 m of the cloth",
  ]
  take_way(tab, ways(tab)[each(0, 1)])
  expect tab.texts(css(".stamp")) == ["Enough cloth"]
  expect tab.count(css(".shortage, .missing")) == 0
}

test "the page fits a phone, a tablet and a small laptop" {
  set_time_limit(120s)
  tab = open_tab("/")
  tab.click("Plain cloth behind")
  tab.click("Settee")
  for width in [360, 768, 1100] {
    tab.resize(width, 800)
    expect not tab.overflows_horizontally(css("html"))
    expect not tab.overflows_horizontally(css(".answer"))
  }
}

test "an offer that would leave the cloth short says by how much" {
  tab = open_tab("/")
  enter(tab, "Length", "4")
  tab.click("Linen")
  expect tab.has_text(css("dialog"), "takes 4.68\u{a0}m, which is 0.68\u{a0}m more than there is.")
}

// Unlike `texts`, `screen` tells a no-break space from an ordinary one.
test "no line in the question box can begin with the unit of a length" {
  tab = open_with("5.40")
  tab.resize(1440, 900)
  tab.click("Bias piping")
  for start in [
    "would take 5.45", "only 5.40", "takes 4.93", "takes 4.955", "Get 5.45", "takes 5.45",
  ] {
    expect tab.screen().contains("{start}\u{a0}m")
  }
}

// Each number on the page that has an ordinary space before its unit.
fn breakable_lengths(tab: BrowserTab) -> List<Text> {
  screen = tab.screen()
  parts = screen.split(' ').list()
  var found = List<Text>()
  for i in 1..parts.size {
    (number, rest) = (parts[i - 1], parts[i])
    unit = rest[..rest.bytes.skip(0, letters)]
    if number.bytes.last() is some('0'..='9') and unit is "m" | "cm" | "mm" {
      found.push("{number} {unit}")
    }
  }

  found
}

const letters = ascii_set_where(c => c is 'a'..='z')

test "every length on the page is kept with its unit" {
  set_time_limit(120s)
  tab = open_tab("/")

  // These bring out the captions, the notes, a shortage, a refusal and a cloth that's too narrow.
  for step in ["Rosette", "Piping in plain cloth"] { tab.click(step) }
  enter(tab, "Usable width", "100")
  enter(tab, "Length", "none")
  expect tab.count(css(".shortage, .refusal, #plain-roll")) == 3
  expect breakable_lengths(tab) == []

  for option in closed(tab) {
    tab.click(option)
    expect is_asking(tab) and breakable_lengths(tab) == []
    tab.press("escape")
  }
}

test "piping in plain cloth is open, though the customer's cloth is short" {
  finish = Finish { skirt: :kick_pleat, piping: :bias, outside_back: :plain }
  tab = open_saved(Job { frame: :slipper, cloth: Sample.tulip.cloth(2100), finish })
  expect not closed(tab).has("Piping in plain cloth")
  expect notes(tab, "Plain cloth beneath")[0]
    == "Plain cloth on the seat would show without a cushion."
}

test "plain cloth beneath a cushion is chosen at once, however little cloth there is" {
  finish = Finish { cushions: :seat_and_back, piping: :bias, outside_back: :plain }
  tab = open_saved(Job { frame: :slipper, cloth: Sample.velvet.cloth(each(3300, 100)), finish })
  expect not closed(tab).has("Plain cloth beneath")
  tab.click("Plain cloth beneath")
  expect chosen(tab).has("Plain cloth beneath") and not is_asking(tab)
}

test "six meters will do for a box-pleated dining chair, whose layout ignores the length" {
  finish = Finish { skirt: :box_pleat, piping: :bias }
  tab = open_saved(Job { frame: :dining, cloth: Sample.tulip.cloth(6000), finish })
  expect tab.texts(css(".stamp")) == ["Enough cloth"]
  before = listed(tab)
  for length in ["1.00", "900"] {
    enter(tab, "Length", length)
    expect listed(tab) == before
  }

  tab.reload()
  expect listed(tab) == before
}
