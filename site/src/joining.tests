// Which figure a stroke joins, drawn with the pointer and read back from the page.
import test_tabs { css, open_tab }
import ./helpers { choose, drag, draw_figure, draw_strokes, lines_of, pull_up, shifted }
import ./rules/drawings { Pen }

with test_tabs

const pen = Pen {}

test "a head takes in two eyes with pupils, and Undo lets them out again" {
  set_time_limit(120s)
  tab = open_tab("/")
  choose(tab, "Blank page")
  eyes = [-60, 60].flat_map(x => [pen.ring(x, 420, 25), pen.line([(x, 420)])])
  draw_strokes(tab, eyes + [pen.ring(0, 380, 160)], 0)
  expect tab.count(css(".figure")) == 1 and tab.count(css(".figure > polyline")) == 5
  choose(tab, "Undo")
  expect tab.count(css(".figure")) == 2 and tab.count(css(".figure > polyline")) == 4
}

test "after a reload, an arm that reaches up to a canopy doesn't take it in" {
  set_time_limit(120s)
  tab = open_tab("/")
  choose(tab, "Blank page")
  for x in [-60, 60] { draw_figure(tab, pen.person(), x) }
  draw_strokes(tab, [pen.dome()], 0)
  tab.reload()
  choose(tab, "Draw")
  drag(tab, [(-120, 120), (-150, 295)])
  expect [1, 2, 3].map(id => lines_of(tab, id).size) == [10, 9, 1]
}

test "a roof that's drawn over someone goes up with the house" {
  set_time_limit(120s)
  tab = open_tab("/")
  choose(tab, "Blank page")
  draw_figure(tab, pen.person(), -50)
  draw_figure(tab, pen.house(), 0)
  expect tab.count(css(".figure")) == 2
  drawn = [1, 2].map(id => lines_of(tab, id))
  choose(tab, "Pull")
  pull_up(tab, "Pull figure 2", 600)
  expect lines_of(tab, 1) == drawn[0] and lines_of(tab, 2)[2..] == shifted(drawn[1][2..], 0, 600)
  tab.reload()
  tab.press_in("Pull figure 2", "home")
  expect [1, 2].map(id => lines_of(tab, id)) == drawn
}
