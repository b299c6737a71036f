import test_tabs { css, open_tab }

with test_tabs

test "the page opens on the example parade" {
  tab = open_tab("/")
  expect tab.count(css(".figure")) == 6
}

test "the page fits a phone, either way up" {
  tab = open_tab("/")
  (width, height) = each((360, 640), (844, 390))
  tab.resize(width, height)
  expect not tab.overflows_horizontally(css("html, header, footer"))
  button = tab.bounding_box("Parade!")
  expect button.y + button.height <= F64(height)
  expect tab.bounding_box(css("#stage")).height > F64(height) / 2.0
}

test "a child who presses everything breaks nothing" {
  set_time_limit(120s)
  open_tab("/").run_random_steps(40)
}
