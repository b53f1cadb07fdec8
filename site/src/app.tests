import test_tabs { css, open_tab }

with test_tabs

test "the page opens on a lit sign" {
  tab = open_tab("/")
  expect tab.count(css(".lit path")) > 3
}
