// Tests of the Undo and Redo keys in a field, where the browser has an undo of its own.
import test_tabs { BrowserTab, css, open_tab }
import ./helpers { enter, figures }

with test_tabs

// Measuring something moves the test to Chromium, whose undo is the one that matters.
fn open_in_chromium() -> BrowserTab {
  tab = open_tab("/")
  expect tab.bounding_box(css("aside")).width > 0.0
  tab
}

test "Ctrl+Z after an entry brings back the earlier width's answer with it" {
  set_time_limit(120s)
  tab = open_in_chromium()
  for width in ["120", "140"] { enter(tab, "Usable width", width) }
  tab.press("ctrl+z")
  expect tab.value("Usable width") == "120" and tab.texts(css(".stamp")) == ["Not enough"]
}

test "the plain cloth's length follows both keys, and leaving the field changes nothing more" {
  set_time_limit(120s)
  (tab, field) = (open_in_chromium(), "Plain cloth width")
  enter(tab, "Length", "900")
  for step in ["As it falls", "No cushions", "Dining chair", "Linen", "Plain cloth behind"] {
    tab.click(step)
  }

  enter(tab, "Number of chairs", "6")
  for width in ["122", "150"] { enter(tab, field, width) }
  for (key, width, length) in [("ctrl+z", "122", "1.98 m"), ("ctrl+shift+z", "150", "1.32 m")] {
    tab.press_in(field, key)
    expect tab.value(field) == width and figures(tab)[3] == length
    tab.click(css("h1"))
    expect tab.value(field) == width and figures(tab)[3] == length
  }

  expect tab.is_disabled("Redo")
}
