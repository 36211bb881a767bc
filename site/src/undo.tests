// Tests of Undo and Redo, and of their keys in a field, where the browser has an undo of its own.
import test_tabs { BrowserTab, css, open_tab }
import ./helpers { chosen, enter, figures, is_asking, open_in_chromium, take_offer }
import ./rules/units { read_cm }

with test_tabs

test "Ctrl+Z after an entry brings back the earlier width's answer with it" {
  set_time_limit(120s)
  tab = open_in_chromium()
  for width in ["120", "140"] { enter(tab, "Usable width", width) }
  tab.press("ctrl+z")
  expect tab.value("Usable width") == "120" and tab.texts(css(".stamp")) == ["Not enough"]
}

test "the plain cloth's length follows the Undo and Redo keys, and stays on leaving the field" {
  set_time_limit(120s)
  (tab, field) = (open_in_chromium(), "Plain cloth width")
  enter(tab, "Length", "900")
  for step in ["As it falls", "No cushions", "Dining chair", "Linen", "Plain cloth behind"] {
    tab.click(step)
  }

  enter(tab, "Number of chairs", "6")
  for width in ["122", "150"] { enter(tab, field, width) }
  for (key, width, length) in [("ctrl+z", "122", "1.98 m"), ("ctrl+shift+z", "150", "1.32 m")] {
    tab.press_in(field, key)
    expect tab.value(field) == width and figures(tab)[3] == length
    tab.click(css("h1"))
    expect tab.value(field) == width and figures(tab)[3] == length
  }

  expect tab.is_disabled("Redo")
}

fn fields(tab: BrowserTab) -> List<Text> {
  tab.texts(css("aside label:has(input[inputmode]) .caps"))
}

// The numbers in the fields, the answer, and what's saved.
fn state(tab: BrowserTab) -> (List<Text>, List<Text>, Text?) {
  (fields(tab).map(it => tab.value(it)), figures(tab), tab.stored(:local, "job"))
}

test "in every number field, the Undo and Redo keys do just what the buttons do" {
  set_time_limit(240s)
  tab = open_in_chromium()
  expect fields(tab).size == 12
  for field in fields(tab) {
    before = state(tab)
    enter(tab, field, "{(read_cm(tab.value(field)) else panic("it's a number")) / 10 + 1}")
    after = state(tab)
    expect after.0 != before.0

    tab.press("ctrl+z")
    by_key = state(tab)
    tab.press("ctrl+shift+z")
    expect state(tab) == after
    tab.click("Undo")
    expect state(tab) == by_key and by_key.0 == before.0
  }
}

test "whatever came before, the Undo and Redo keys never leave a number beside another's answer" {
  set_time_limit(120s)
  (tab, field) = (open_in_chromium(), "Usable width")
  answers = ["140", "120", "130"].map(width => {
    enter(tab, field, width)
    (width, figures(tab))
  })

  match each(0..5) {
    0 => enter(tab, field, "wide")
    1 => enter(tab, field, "130")
    2 => tab.press("backspace")
    3 => tab.type(field, "99")
    else => tab.focus("Length")
  }

  for key in ["z", "z", "z", "z", "shift+z", "shift+z", "shift+z"] {
    tab.press("ctrl+{key}")
    expect answers.any(it => it.0 == tab.value(field) and it.1 == figures(tab))
  }
}

test "while a number is being typed, Ctrl+Z takes back only the typing" {
  set_time_limit(120s)
  tab = open_in_chromium()
  tab.click("Plain cloth behind")
  before = state(tab)
  tab.type("Usable width", "99")
  tab.press("ctrl+z")
  expect state(tab) == before
}

test "Ctrl+Z does nothing while a question is open, and works again once it's declined" {
  tab = open_tab("/")
  for step in ["Plain cloth behind", "Deep buttoning"] { tab.click(step) }
  tab.press("ctrl+z")
  expect is_asking(tab) and figures(tab)[0] == "4.39 m"
  tab.click("Leave everything as it was")
  tab.press("ctrl+z")
  expect figures(tab) == ["5.03 m", "5.50 m", "0.47 m"]
}

test "one Undo takes back a change and all that it dropped" {
  tab = open_tab("/")
  before = chosen(tab)
  tab.click("Deep buttoning")
  take_offer(tab, "Leave the motif as it falls")
  after = chosen(tab)
  tab.click("Undo")
  expect chosen(tab) == before and tab.is_disabled("Undo")
  tab.click("Redo")
  expect chosen(tab) == after and after != before
  tab.press("ctrl+z")
  tab.reload()
  expect chosen(tab) == before
}

test "starting over can be undone" {
  tab = open_tab("/")
  enter(tab, "Length", "6.25")
  tab.click("Start over")
  expect figures(tab)[1] == "5.50 m"
  tab.click("Undo")
  expect figures(tab)[1] == "6.25 m"
}
