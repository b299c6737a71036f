// Which figure a press means, with Link and Pull.
import test_tabs { css, open_tab }
import ./helpers {
  as_written, child, choose, drag, expect_to_reload_and_go_home, glowing, lines_of, open_scene,
  pull_of, pull_up, pulls, span_of,
}
import ./rules/drawings { Pen, moved, scene_of }
import ./rules/stroke { Stroke }

with test_tabs

const pen = Pen {}

// Knobs are numbered from the left, so the umbrella's is the second.
const rainy_day: List<List<Stroke>> = [
  moved(pen.person(), -60, 0),
  moved(pen.person(), 60, 0),
  pen.umbrella(),
]

test "taps on a person and on the pole tie that person to the umbrella" {
  set_time_limit(120s)
  tab = open_scene(scene_of(rainy_day))
  choose(tab, "Link")
  for tap in [(60, 140), (0, 200)] { drag(tab, [tap]) }
  expect tab.count(css(".ribbon")) == 1
  choose(tab, "Pull")
  pull_up(tab, css("[aria-label$='and its friends']"), 600)

  expect [2, 3].map(id => span_of(tab, id)) == [(0, 850), (710, 1010)]
  expect lines_of(tab, 1) == as_written(rainy_day[0])
  expect_to_reload_and_go_home(tab, rainy_day)
}

test "a drag on the pole pulls the umbrella, and neither person" {
  set_time_limit(120s)
  tab = open_scene(scene_of(rainy_day))
  drag(tab, [(0, 200), (0, 400)])
  expect pulls(tab).map(pull => pull > 0) == [false, true, false]
  expect_to_reload_and_go_home(tab, rainy_day)
}

test "in the example, taps on the child and on the pole untie the child" {
  set_time_limit(120s)
  tab = open_tab("/")
  choose(tab, "Link")
  for tap in [(-860, 550), (-435, 500)] { drag(tab, [tap]) }
  expect tab.count(css(".ribbon")) == 2
  tab.reload()
  expect tab.count(css(".ribbon")) == 2 and pull_of(tab, "Pull figure {child}") == 260
}

test "in a row, a drag on a hand pulls its owner" {
  set_time_limit(120s)
  row = [0, 150, 300].map(x => moved(pen.person(), x, 0))
  tab = open_scene(scene_of(row))
  drag(tab, [(92, 121), (92, 300)])
  expect pulls(tab).map(pull => pull > 0) == [false, true, false]
  expect_to_reload_and_go_home(tab, row)
}

test "a line that shows beside someone's knob is its own figure's, and the knob is still theirs" {
  set_time_limit(120s)

  // The press is this many pixels to the right of the knob's middle. The knob's radius is 20.
  (pixels, is_on_line, pulled) = each((26.0, true, 2), (26.0, false, 1), (12.0, true, 1))
  alone = open_scene(scene_of([pen.person()]))
  knob = alone.bounding_box(css(".knob circle"))
  scale = 100.0 / alone.bounding_box(css(".figure > polyline:nth-of-type(5)")).height
  alone.close()

  x = (pixels * scale).to_int_clamped() + if is_on_line { 0 } else { 15 }
  tab = open_scene(scene_of([pen.person(), [pen.line([(x, 280), (x, 600)])]]))
  tab.point_at(css(".app"), knob.x + knob.width / 2.0 + pixels, knob.y + knob.height / 2.0)
  tab.pointer_down()
  tab.point_at(css(".app"), knob.x, knob.y - 50.0)
  tab.pointer_up()
  expect [1, 2].filter(id => pull_of(tab, "Pull figure {id}") > 0) == [pulled]
}

test "a press that's too far from a line for Move is near enough for Pull" {
  set_time_limit(120s)
  tab = open_scene(scene_of([pen.person()]))
  tab.resize(1280, 800)
  choose(tab, "Move")
  drag(tab, [(-55, 240)])
  expect glowing(tab) == 0
  choose(tab, "Pull")
  drag(tab, [(-55, 240), (-55, 400)])
  expect pull_of(tab, "Pull figure 1") > 0
}
