import test_tabs { css, open_tab }

with test_tabs

test "the field is fixed as the page opens, and a reload or a second tab gets the same one" {
  tab = open_tab("/")
  field = tab.texts(css("hgroup p"))
  expect tab.stored(:local, "diary") is not none
  tab.reload()
  expect tab.texts(css("hgroup p")) == field
  expect open_tab("/").texts(css("hgroup p")) == field
}
