import test_tabs { css, open_tab }

with test_tabs

test "the page opens on the example parade" {
  tab = open_tab("/")
  expect tab.count(css(".figure")) == 6
}
