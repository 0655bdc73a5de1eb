import test_tabs { css, open_tab }

with test_tabs

test "the field is fixed as the page opens, and a reload or a second tab gets the same one" {
  tab = open_tab("/")
  field = tab.texts(css(".byline span"))
  expect tab.stored(:local, "diary") is not none
  tab.reload()
  expect tab.texts(css(".byline span")) == field
  expect open_tab("/").texts(css(".byline span")) == field
}
