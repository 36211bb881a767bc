// Tests of clicking straight after typing. A press takes the focus from the field, which enters the
// measurement, and that can rearrange the page before the release.
import test_tabs { css, open_blank_tab }
import ./helpers { chosen, enter, figures, is_asking, open_in_chromium, ways }

with test_tabs

test "an option that's clicked straight after a length is typed is chosen" {
  set_time_limit(120s)
  tab = open_in_chromium(width: 1440)
  enter(tab, "Length", "5.40")
  tab.type("Length", "9")
  tab.click("Bias piping")
  expect chosen(tab).has("Bias piping") and figures(tab)[1] == "9.00 m"
}

test "a way to make do isn't swapped for another while it's pressed" {
  set_time_limit(120s)
  tab = open_in_chromium(width: 1440)
  enter(tab, "Length", "5")
  expect ways(tab)[0] == "Put plain cloth on the outside back"
  tab.type("Length", "4.2")
  tab.point_at(css(".shortage .offer:first-of-type"), 20.0, 15.0)
  tab.pointer_down()
  tab.pointer_up()
  expect chosen(tab).has("Customer’s cloth beneath") and figures(tab)[1] == "4.20 m"
}

test "a click after any entry does what it would have done after Enter" {
  set_time_limit(120s)
  (field, entry) = each(("Length", "9"), ("Length", "4"), ("Usable width", "wide"))
  control = each("Club chair", "Cut velvet", "Has a nap", "Plain cloth behind", "Sideways")
  tab = open_in_chromium(width: each(1440, 800))
  enter(tab, field, entry)
  tab.click(control)
  after_enter = (figures(tab), chosen(tab), is_asking(tab), tab.stored(:local, "job"))

  tab.store(:local, "job", none)
  tab.reload()
  tab.type(field, entry)
  tab.click(control)
  expect (figures(tab), chosen(tab), is_asking(tab), tab.stored(:local, "job")) == after_enter
}

test "an entry's question isn't swept aside by the click that entered it" {
  set_time_limit(120s)
  tab = open_in_chromium(width: 1440)
  for step in ["As it falls", "Linen", "Sideways"] { tab.click(step) }
  tab.type("Usable width", "90")
  tab.click("No cushions")
  expect tab.texts(css("dialog h2")) == ["Make the width 90 cm?"]
  expect chosen(tab).has("Seat cushion")
}

test "a tile doesn't replace a width that has only just been typed, by a click or a tap" {
  set_time_limit(120s)
  tab = open_blank_tab()
  tab.add_touch_screen()
  tab.visit("/")
  expect tab.bounding_box(css("aside")).width > 0.0
  for step in ["As it falls", "Linen", "Sideways"] { tab.click(step) }

  // The narrower width raises a question of its own.
  (width, asked) =
    each(("120", "Change to the rosette cloth (140 cm wide)?"), ("90", "Make the width 90 cm?"))
  tab.type("Usable width", width)
  if each(true, false) { tab.click("Rosette") } else { tab.tap("Rosette") }
  expect tab.texts(css("dialog h2")) == [asked]
}

test "a click lands in one column too, when the typed width adds stretches to the roll" {
  set_time_limit(120s)
  (tab, control) = (open_in_chromium(width: 800), each("Club chair", "Plain cloth behind"))
  tab.type("Usable width", "80")
  tab.click(control)
  expect tab.attribute(control, "aria-pressed") == "true"
  expect tab.count(css("#own-roll .stretch")) > 1
}

test "a click lands below the chair's fields, though the entry is refused" {
  set_time_limit(120s)
  tab = open_in_chromium(width: each(1440, 390))
  tab.type("Back height", "40")
  tab.click("Rosette")
  expect tab.attribute("Rosette", "aria-pressed") == "true" and tab.count(css(".refusal")) == 1
}
