// Tests of cloth that's too short: what the page says, what stays open, and the ways to make do.
import test_tabs { BrowserTab, css, open_tab }
import ./helpers {
  chosen, closed, enter, figures, is_asking, notes, open_saved, take_offer, take_way, verdict, ways,
}
import ./rules/cloth { Sample }
import ./rules/finish { Finish }
import ./rules/job { Job }

with test_tabs

fn expect_the_first_way_to_do(tab: BrowserTab, length: Str) {
  take_way(tab, ways(tab)[0])
  expect tab.texts(css(".stamp")) == ["Enough cloth"] and tab.value("Length") == length
}

test "the first job can be done plainly in 3.43 m" {
  set_time_limit(120s)
  tab = open_tab("/")
  is_plain_beneath = each(false, true)
  if is_plain_beneath { tab.click("Plain cloth beneath") }
  enter(tab, "Length", "3.43")
  seat = if is_plain_beneath { "cover the seat in the customer’s cloth, " } else { "" }
  expect ways(tab) == [
    "Put plain cloth on the outside back, {seat}leave the motif as it falls and do without cushions",
    "Get {figures(tab)[0]} of the cloth",
  ]
  expect_the_first_way_to_do(tab, "3.43")
}

test "the first job can't be done in 2 m, and the only way is more cloth" {
  tab = open_tab("/")
  enter(tab, "Length", "2")
  expect ways(tab) == ["Get 5.03 m of the cloth"]
}

test "a settee can be done plainly in 4.5 m of linen" {
  set_time_limit(120s)
  tab = open_tab("/")
  enter(tab, "Length", "900")
  for step in ["As it falls", "Linen", "Settee"] { tab.click(step) }
  expect figures(tab)[0] == "6.71 m"
  enter(tab, "Length", "4.5")
  expect ways(tab)
    == ["Put plain cloth on the outside back and do without cushions", "Get 6.71 m of the cloth"]
  expect_the_first_way_to_do(tab, "4.50")
}

test "bias piping is freed by a barest finish in 3.8 m, and only by more cloth in 3.43 m" {
  set_time_limit(120s)
  tab = open_tab("/")
  enter(tab, "Length", "3.43")
  expect notes(tab, "Bias piping")[1] == "To free it: Get 5.45 m of the cloth."

  enter(tab, "Length", "3.8")
  remedy =
    "Put plain cloth on the outside back, leave the motif as it falls and do without cushions"
  expect notes(tab, "Bias piping")[1] == "To free it: {remedy}."
  tab.click("Bias piping")
  take_offer(tab, remedy)
  expect tab.texts(css(".stamp")) == ["Enough cloth"]
}

test "a cloth that's a millimeter short isn't enough, and no choice is dropped for it" {
  tab = open_tab("/")
  before = chosen(tab)
  enter(tab, "Length", "5.03")
  expect tab.texts(css(".stamp")) == ["Enough cloth"] and figures(tab)[2] == "0.00 m"
  enter(tab, "Length", "5,029 m")
  expect tab.texts(css(".stamp")) == ["Not enough"] and figures(tab)[2] == "0.001 m"
  expect chosen(tab) == before and not is_asking(tab)
}

test "a short cloth is marked on the roll, and each suggestion makes it enough" {
  tab = open_tab("/")
  enter(tab, "Length", "4.2")
  expect figures(tab) == ["5.03 m", "4.20 m", "0.83 m"]
  expect tab.attribute(css(".missing"), "y") == "4200"
  expect tab.attribute(css(".missing"), "height") == "830"

  // A choice that helps stays open, even though it isn't enough by itself.
  expect notes(tab, "As it falls") == ["saves 0.35 m"]

  expect ways(tab) == [
    "Put plain cloth on the outside back and put plain cloth under the cushion",
    "Get 5.03 m of the cloth",
  ]
  take_way(tab, ways(tab)[each(0, 1)])
  expect tab.texts(css(".stamp")) == ["Enough cloth"]
  expect tab.count(css(".shortage, .missing")) == 0
}

test "an offer that would leave the cloth short says by how much" {
  tab = open_tab("/")
  enter(tab, "Length", "4")
  tab.click("Linen")
  expect tab.has_text(css("dialog"), "takes 4.68\u{a0}m, which is 0.68\u{a0}m more than there is.")
}

test "piping in plain cloth is open, though the customer's cloth is short" {
  finish = Finish { skirt: :kick_pleat, piping: :bias, outside_back: :plain }
  tab = open_saved(Job { frame: :slipper, cloth: Sample.tulip.cloth(2100), finish })
  expect not closed(tab).has("Piping in plain cloth")
  expect notes(tab, "Plain cloth beneath")[0]
    == "Plain cloth on the seat would show without a cushion."
}

test "plain cloth beneath a cushion is chosen at once, however little cloth there is" {
  finish = Finish { cushions: :seat_and_back, piping: :bias, outside_back: :plain }
  tab = open_saved(Job { frame: :slipper, cloth: Sample.velvet.cloth(each(3300, 100)), finish })
  expect not closed(tab).has("Plain cloth beneath")
  tab.click("Plain cloth beneath")
  expect chosen(tab).has("Plain cloth beneath") and not is_asking(tab)
}

test "a set that's short is taken at once, and offered the most chairs that the cloth will do" {
  set_time_limit(120s)
  tab = open_saved(Job { frame: :dining, cloth: Sample.linen.cloth(4000) })
  enter(tab, "Number of chairs", "6")
  expect verdict(tab) == "Not enough for 6 chairs" and not is_asking(tab)
  expect ways(tab) == ["Get 7.38 m of the cloth", "Cover just 3 chairs"]

  take_way(tab, "Cover just 3 chairs")
  expect verdict(tab) == "Enough cloth for 3 chairs" and figures(tab)[0] == "3.69 m"
  tab.click("Undo")
  expect tab.value("Number of chairs") == "6"

  enter(tab, "Length", "1.23")
  expect ways(tab) == ["Get 7.38 m of the cloth", "Cover just 1 chair"]
  enter(tab, "Length", "1.00")
  expect ways(tab) == ["Get 7.38 m of the cloth"]
}
