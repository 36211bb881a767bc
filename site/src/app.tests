import test_tabs { css, open_tab }

with test_tabs

test "the first job has enough cloth" {
  tab = open_tab("/")
  expect tab.texts(css(".stamp")) == ["Enough cloth"]
  expect tab.texts(css(".verdict dd"))[0] == tab.texts(css(".dimension"))[0]
  expect tab.count(css("#own-roll .cut")) == 22
}
