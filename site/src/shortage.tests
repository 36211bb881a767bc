// Tests that a plainer finish is offered, when that would do.
import test_tabs { BrowserTab, css, open_tab }
import ./helpers { enter, figures, notes, take_offer, take_way, ways }

with test_tabs

fn expect_the_first_way_to_do(tab: BrowserTab, length: Str) {
  take_way(tab, ways(tab)[0])
  expect tab.texts(css(".stamp")) == ["Enough cloth"] and tab.value("Length") == length
}

test "the first job can be done plainly in 3.43 m" {
  set_time_limit(120s)
  tab = open_tab("/")
  is_plain_beneath = each(false, true)
  if is_plain_beneath { tab.click("Plain cloth beneath") }
  enter(tab, "Length", "3.43")
  seat = if is_plain_beneath { "cover the seat in the customer’s cloth, " } else { "" }
  expect ways(tab) == [
    "Put plain cloth on the outside back, {seat}leave the motif as it falls and do without cushions",
    "Get {figures(tab)[0]} of the cloth",
  ]
  expect_the_first_way_to_do(tab, "3.43")
}

test "in 2 m it can't, and the only way is more cloth" {
  tab = open_tab("/")
  enter(tab, "Length", "2")
  expect ways(tab) == ["Get 5.03 m of the cloth"]
}

test "a settee can be done plainly in 4.5 m of linen" {
  set_time_limit(120s)
  tab = open_tab("/")
  enter(tab, "Length", "900")
  for step in ["As it falls", "Linen", "Settee"] { tab.click(step) }
  expect figures(tab)[0] == "6.71 m"
  enter(tab, "Length", "4.5")
  expect ways(tab)
    == ["Put plain cloth on the outside back and do without cushions", "Get 6.71 m of the cloth"]
  expect_the_first_way_to_do(tab, "4.50")
}

test "bias piping is freed by a barest finish in 3.8 m, and only by more cloth in 3.43 m" {
  set_time_limit(120s)
  tab = open_tab("/")
  enter(tab, "Length", "3.43")
  expect notes(tab, "Bias piping")[1] == "To free it: Get 5.45 m of the cloth."

  enter(tab, "Length", "3.8")
  remedy =
    "Put plain cloth on the outside back, leave the motif as it falls and do without cushions"
  expect notes(tab, "Bias piping")[1] == "To free it: {remedy}."
  tab.click("Bias piping")
  take_offer(tab, remedy)
  expect tab.texts(css(".stamp")) == ["Enough cloth"]
}
