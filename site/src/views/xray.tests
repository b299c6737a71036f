import test_tabs { css, open_tab }
import ../helpers { cat, choose, drag, umbrella }

with test_tabs

test "a post stretches everywhere but at its ends" {
  tab = open_tab("/")
  choose(tab, "Blank page")
  drag(tab, [(0, 0), (0, 300)])
  drawn = helpers.bounds_of(tab, 1, 0)
  for button in ["X-ray", "Pull"] { choose(tab, button) }
  tab.press_in("Pull figure 1", "pageup")
  band = css("rect.finding-stretches")
  expect tab.attribute(band, "height") == "{drawn.height() - 20 + 300}"
  expect tab.attribute(band, "y") == "{-(drawn.top - 10 + 300)}"
  expect tab.count(css("rect.finding-firm")) == 2
}

test "drawn rungs are told from added ones, and an umbrella that's held up doesn't stretch" {
  tab = open_tab("/")
  for _ in 0..2 { tab.press_in("Pull figure 6", "up") }
  tab.press("x")
  expect tab.count(css("[data-xray='{cat}'] .finding-repeats")) == 4
  expect tab.count(css("[data-xray='{cat}'] .finding-added")) == 2
  expect tab.count(css("[data-xray='{umbrella}'] .finding-stretches")) == 0
  tab.press("x")
  expect tab.count(css(".xray, .legend")) == 0
}
