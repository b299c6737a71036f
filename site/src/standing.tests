// Of linked figures, who stays on the ground and who is lifted, read back from the page.
import test_tabs { BrowserTab, css, open_tab }
import ./helpers {
  as_written, choose, draw_figure, expect_to_reload_and_go_home, lines_of, open_scene, pull_up,
  shifted, span_of,
}
import ./rules/drawings { Pen, both_legs, moved, scene_of }
import ./rules/stroke { Stroke }

with test_tabs

const pen = Pen {}

// Links the two figures that are farthest to the right.
fn open_linked(figures: [List<Stroke>]) -> BrowserTab {
  tab = open_scene(scene_of(figures))
  choose(tab, "Link")
  for knob in [figures.size - 1, figures.size] { tab.press_in("Link figure {knob}", "enter") }
  choose(tab, "Pull")
  tab
}

test "a person who's linked to a ball on the grass grows, and lifts it whole" {
  set_time_limit(120s)
  (feet, x) = each((0, 150), (0, 90), (60, 150))
  figures: List<List<Stroke>> = [moved(pen.person(), 0, feet), [pen.ring(x, -10, 40)]]
  tab = open_linked(figures)
  pull_up(tab, css(".knob"), 600)
  expect span_of(tab, 1) == (feet, feet + 850)
  expect lines_of(tab, 1)[..4] == as_written(moved(pen.face(), 0, feet + 600))
  expect lines_of(tab, 2) == as_written(moved(figures[1], 0, 600))
  expect_to_reload_and_go_home(tab, figures)
}

test "Same height brings up a person and the ball on the grass" {
  set_time_limit(120s)
  big = moved(Pen { percent: 200 }.person(), -400, 0)
  figures: List<List<Stroke>> = [pen.person(), [pen.ring(150, -10, 40)], big]
  tab = open_linked(figures)
  expect not tab.is_disabled("Same height")
  tab.click("Same height")
  expect span_of(tab, 1) == (0, 500)
  expect lines_of(tab, 2) == as_written(moved(figures[1], 0, 250))
  expect_to_reload_and_go_home(tab, figures)
}

test "a person stays on the ground beside a friend who's drawn lower" {
  set_time_limit(120s)
  figures: List<List<Stroke>> = [moved(pen.person(), -100, 0), moved(pen.person(), 100, -70)]
  tab = open_linked(figures)
  pull_up(tab, css(".knob"), 600)
  expect [1, 2].map(id => span_of(tab, id)) == [(0, 850), (-70, 780)]
  expect_to_reload_and_go_home(tab, figures)
}

test "a person lifts a chain of two balls whole, and they stretch once they're untied" {
  set_time_limit(120s)
  figures: List<List<Stroke>> = [pen.person(), [pen.ring(150, 40, 40)], [pen.ring(300, 40, 40)]]
  tab = open_linked(figures)
  choose(tab, "Link")
  for knob in [1, 2] { tab.press_in("Link figure {knob}", "enter") }
  choose(tab, "Pull")
  pull_up(tab, css(".knob"), 600)
  person = lines_of(tab, 1)
  expect span_of(tab, 1) == (0, 850)
  for id in [2, 3] {
    expect lines_of(tab, id) == as_written(moved(figures[id - 1], 0, 600))
  }

  choose(tab, "Link")
  for knob in [1, 2] { tab.press_in("Link figure {knob}", "enter") }
  expect lines_of(tab, 1) == person and [2, 3].map(id => span_of(tab, id)) == [(0, 680), (0, 680)]
}

test "two small people who hold an umbrella grow below their hands, and gain nothing" {
  set_time_limit(120s)
  tab = open_tab("/")
  choose(tab, "Blank page")
  for x in [-60, 60] { draw_figure(tab, pen.person(), x) }
  draw_figure(tab, pen.umbrella(), 0)
  drawn = [1, 2, 3].map(id => lines_of(tab, id))
  choose(tab, "Link")

  // Knobs are numbered from the left, so the umbrella's is the second.
  for knob in [1, 2, 3, 2] { tab.press_in("Link figure {knob}", "enter") }
  for button in ["X-ray", "Pull"] { choose(tab, button) }
  pull_up(tab, css(".knob"), 600)

  expect tab.count(css("rect.finding-repeats, rect.finding-added")) == 0
  expect lines_of(tab, 3) == shifted(drawn[2], 0, 600)
  for id in [1, 2] {
    (before, after) = (drawn[id - 1], lines_of(tab, id))
    expect after.size == 9
    for i in [0, 1, 2, 3, 7, 8] { expect after[i] == shifted(before, 0, 600)[i] }
    for leg in both_legs { expect after[leg].last() == before[leg].last() }
  }

  tab.reload()
  tab.press_in(css(".knob"), "home")
  expect [1, 2, 3].map(id => lines_of(tab, id)) == drawn
}
