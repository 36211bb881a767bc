// Tests that the page says how thick it takes a chair to be, since that isn't measured.
import test_tabs { BrowserTab, css, open_tab }
import ./helpers { enter }

with test_tabs

const warning = "A stouter chair needs larger panels than those listed."

// What's said beside the measurements, which the printout has to say too.
fn assumed(tab: BrowserTab) -> Text {
  said = tab.texts(css("aside .assumed")).join(" ")
  tab.set_printing(true)
  expect tab.texts(css(".ticket"))[0].contains(said)
  tab.set_printing(false)
  said
}

test "the page and the printout give the outside size, and the thicknesses that apply" {
  set_time_limit(120s)
  (arms, back) = ("arms 10 cm thick with a 17 cm roll", "a back 11 cm thick")
  tab = open_tab("/")
  expect assumed(tab)
    == "The panels are cut for a chair 74 cm wide and 69 cm deep outside. "
      + "That assumes {arms}, {back} and wings 29 cm deep. {warning}"

  tab.click("Club chair")
  expect assumed(tab)
    == "The panels are cut for a chair 76 cm wide and 73 cm deep outside. "
      + "That assumes {arms} and {back}. {warning}"

  enter(tab, "Seat width", "60")
  expect assumed(tab).contains("80 cm wide and 73 cm deep")

  for step in ["Start over", "No cushions", "Dining chair"] { tab.click(step) }
  expect assumed(tab)
    == "The panels are cut for a chair 47 cm wide and 55 cm deep outside. "
      + "That assumes {back}. {warning}"
}
