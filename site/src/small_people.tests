// Small people, drawn with the pointer and read back from the page.
import test_tabs { css, open_tab }
import ./helpers { choose, drag, draw_figure, draw_strokes, lines_of, pull_up, shifted }
import ./rules/drawings { Pen, both_legs }

with test_tabs

test "two small people who hold an umbrella grow below their hands, and gain nothing" {
  set_time_limit(120s)
  tab = open_tab("/")
  choose(tab, "Blank page")
  pen = Pen {}
  for x in [-60, 60] { draw_figure(tab, pen.person(), x) }
  draw_figure(tab, pen.umbrella(), 0)
  drawn = [1, 2, 3].map(id => lines_of(tab, id))
  choose(tab, "Link")

  // Knobs are numbered from the left, so the umbrella's is the second.
  for knob in [1, 2, 3, 2] { tab.press_in("Link figure {knob}", "enter") }
  for button in ["X-ray", "Pull"] { choose(tab, button) }
  pull_up(tab, css(".knob"), 600)

  expect tab.count(css("rect.finding-repeats, rect.finding-added")) == 0
  expect lines_of(tab, 3) == shifted(drawn[2], 0, 600)
  for id in [1, 2] {
    (before, after) = (drawn[id - 1], lines_of(tab, id))
    expect after.size == 9
    for i in [0, 1, 2, 3, 7, 8] { expect after[i] == shifted(before, 0, 600)[i] }
    for leg in both_legs { expect after[leg].last() == before[leg].last() }
  }

  tab.reload()
  tab.press_in(css(".knob"), "home")
  expect [1, 2, 3].map(id => lines_of(tab, id)) == drawn
}

test "a head takes in two eyes with pupils, and Undo lets them out again" {
  set_time_limit(120s)
  tab = open_tab("/")
  choose(tab, "Blank page")
  pen = Pen {}
  eyes = [-60, 60].flat_map(x => [pen.ring(x, 420, 25), pen.line([(x, 420)])])
  draw_strokes(tab, eyes + [pen.ring(0, 380, 160)], 0)
  expect tab.count(css(".figure")) == 1 and tab.count(css(".figure > polyline")) == 5
  choose(tab, "Undo")
  expect tab.count(css(".figure")) == 2 and tab.count(css(".figure > polyline")) == 4
}

test "after a reload, an arm that reaches up to a canopy doesn't take it in" {
  set_time_limit(120s)
  tab = open_tab("/")
  choose(tab, "Blank page")
  for x in [-60, 60] { draw_figure(tab, Pen {}.person(), x) }
  draw_strokes(tab, [Pen {}.dome()], 0)
  tab.reload()
  choose(tab, "Draw")
  drag(tab, [(-120, 120), (-150, 295)])
  expect [1, 2, 3].map(id => lines_of(tab, id).size) == [10, 9, 1]
}
