import test_tabs { css, open_tab, wait }

with test_tabs

test "a wider window shows more of the festival" {
  tab = open_tab("/")
  tab.resize(1800, 500)
  wait(100ms)
  expect tab.attribute(css("canvas"), "width") == "640"
  tab.resize(390, 800)
  wait(100ms)
  expect tab.attribute(css("canvas"), "width") == "216"
  expect not tab.overflows_horizontally(css("html"))
}
