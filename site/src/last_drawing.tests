// Example and Blank page put a drawing away, and Last drawing brings it back.
import test_tabs { css, open_tab }
import ./helpers { choose, draw_figure, lines_of, pull_of }
import ./rules/drawings { Pen }

with test_tabs

test "a drawing that's put away outlasts Example, Blank page and reloads" {
  set_time_limit(120s)
  tab = open_tab("/")
  choose(tab, "Blank page")
  draw_figure(tab, Pen {}.person(), 0)
  drawn = lines_of(tab, 1)
  choose(tab, "Pull")
  for _ in 0..2 { tab.press_in("Pull figure 1", "pageup") }
  pulled = lines_of(tab, 1)
  choose(tab, "Example")
  tab.reload()
  for button in ["Blank page", "Example"] { choose(tab, button) }
  tab.reload()

  choose(tab, "Last drawing")
  expect tab.count(css(".figure")) == 1 and pull_of(tab, "Pull figure 1") == 600
  expect lines_of(tab, 1) == pulled and tab.is_disabled("Last drawing")
  tab.press_in("Pull figure 1", "home")
  expect lines_of(tab, 1) == drawn and drawn.size == 9
}
