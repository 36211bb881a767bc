// Tests of the page in a narrow window. They measure it in Chromium.
import test_tabs { BrowserTab, css, open_tab }
import ./helpers { chosen, open_saved }
import ./rules/cloth { Sample }
import ./rules/finish { Finish }
import ./rules/job { Job }
import ./rules/jobs { chair_at }

with test_tabs

fn expect_verdict_in_view(tab: BrowserTab, width: Int) {
  for box in tab.bounding_boxes(css(".stamp, .verdict .set, .verdict dd")) {
    expect 0.0 <= box.y and box.y + box.height <= 150.0 and box.x + box.width <= F64(width)
  }
}

test "on a phone the controls come first, and the verdict is in view while a skirt is chosen" {
  set_time_limit(120s)
  tab = open_tab("/")
  tab.resize(390, 800)
  controls = tab.bounding_box(css("aside"))
  expect controls.y < 250.0
  expect tab.bounding_boxes(css("figure")).all(it => it.y >= controls.y + controls.height)

  for step in ["Slipper chair", "Kick pleats"] { tab.click(step) }
  expect chosen(tab).has("Kick pleats") and tab.bounding_box(css("header")).y < -500.0
  expect_verdict_in_view(tab, 390)
}

test "every column of the cutting list fits, with the longest numbers and notes" {
  set_time_limit(120s)
  finish = Finish {
    run: :either,
    motif: :everywhere,
    cushions: :seat_and_back,
    skirt: :box_pleat,
    piping: :contrast,
  }

  (cloth, measured) = (Sample.rosette.cloth(900_000), chair_at(:settee, [999; 6]))
  tab = open_saved(Job { frame: :settee, cloth, finish, measured, chairs: 2 })
  for (width, is_printed) in [(360, false), (390, false), (701, false), (718, true)] {
    tab.resize(width, 800)
    tab.set_printing(is_printed)
    expect not tab.overflows_horizontally(css("#cutting-list .data-table"))
    expect not tab.overflows_horizontally(css("html"))
    headers = tab.bounding_boxes(css("#cutting-list th"))
    expect headers.size == 7
      and headers.all(it => it.width > 10.0 and it.x + it.width <= F64(width))
    if not is_printed { expect_verdict_in_view(tab, width) }
  }
}

test "the page fits a phone, a tablet and a small laptop" {
  set_time_limit(120s)
  tab = open_tab("/")
  tab.click("Plain cloth behind")
  tab.click("Settee")
  for width in [360, 768, 1100] {
    tab.resize(width, 800)
    expect not tab.overflows_horizontally(css("html"))
    expect not tab.overflows_horizontally(css(".answer"))
  }
}
