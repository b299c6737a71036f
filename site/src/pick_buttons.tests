// The buttons that act on what's picked.
import test_tabs { BrowserTab, css, open_tab }
import ./helpers {
  as_written, choose, drag, draw_figure, draw_strokes, glowing, hint, lines_of, open_scene, pull_of,
}
import ./rules/drawings { Pen, moved, under_umbrella }
import ./rules/scene { Scene }

with test_tabs

fn figures_and_links(tab: BrowserTab) -> (Int, Int) {
  (tab.count(css(".figure")), tab.count(css(".ribbon")))
}

test "Remove takes the umbrella away, and one Undo brings it back with both links" {
  set_time_limit(120s)
  tab = open_scene(under_umbrella())
  pulled = [1, 2, 3].map(id => lines_of(tab, id))
  choose(tab, "Move")
  expect tab.is_disabled("Remove")
  drag(tab, [(0, 380)])
  choose(tab, "Remove")
  expect figures_and_links(tab) == (2, 0) and glowing(tab) == 0 and tab.is_disabled("Remove")
  choose(tab, "Pull")
  expect [1, 2].map(n => pull_of(tab, "Pull figure {n}")) == [600, 600]
  choose(tab, "Undo")
  expect figures_and_links(tab) == (3, 2) and [1, 2, 3].map(id => lines_of(tab, id)) == pulled
  choose(tab, "Redo")
  tab.reload()
  expect figures_and_links(tab) == (2, 0)
}

test "a copied parade has its own links, is what's picked, and is one step that's saved" {
  set_time_limit(120s)
  tab = open_scene(under_umbrella())
  choose(tab, "Move")
  expect tab.is_disabled("Copy")
  drag(tab, [(-260, 480), (260, 480), (260, -40), (-260, -40)])
  choose(tab, "Copy")
  expect figures_and_links(tab) == (6, 4) and glowing(tab) == 20
  expect lines_of(tab, 4) == as_written(moved(Pen {}.person(), 330, 0))
  choose(tab, "Remove")
  expect lines_of(tab, 1).size == 9 and figures_and_links(tab) == (3, 2)
  for button in ["Undo", "Undo"] { choose(tab, button) }
  expect figures_and_links(tab) == (3, 2) and tab.is_disabled("Undo")

  choose(tab, "Redo")
  tab.reload()
  knobs = [2, 5].map(n => "Pull figure {n} and its friends")
  expect figures_and_links(tab) == (6, 4) and knobs.map(it => pull_of(tab, it)) == [600, 600]
  tab.press_in(knobs[1], "home")
  expect knobs.map(it => pull_of(tab, it)) == [600, 0]
}

test "Copy makes 30 people and no more, and they're all in view" {
  set_time_limit(5m)
  var scene = Scene()
  scene.add(Pen {}.person())
  tab = open_scene(scene)
  tab.set_frame_rate(4)
  choose(tab, "Move")
  drag(tab, [(0, 240)])
  for _ in 0..29 { choose(tab, "Copy") }
  expect figures_and_links(tab) == (30, 0) and tab.is_disabled("Copy")
  expect hint(tab) == "No room to copy that: there would be over 30 figures."
  expect lines_of(tab, 30) == as_written(moved(Pen {}.person(), 29 * 150, 0))
  last = tab.bounding_box(css("[data-figure='30']"))
  expect last.x + last.width <= 1280.0
}

test "the hint says when there are too many lines to copy, or no more paper" {
  set_time_limit(120s)
  (count, right, reason) = each(
    (301, 100, "there would be over 600 lines."),
    (1, 10_000, "it would go off the edge of the paper."),
  )
  var scene = Scene()
  scene.add(List.filled(count, Pen {}.line([(0, 100), (right, 100)])))
  tab = open_scene(scene)
  choose(tab, "Move")
  drag(tab, [(50, 100)])
  expect tab.is_disabled("Copy") and hint(tab) == "No room to copy that: {reason}"
}

test "a pole and a dome that were drawn over two people are looped and made one figure" {
  set_time_limit(5m)
  tab = open_tab("/")
  choose(tab, "Blank page")
  draw_strokes(tab, Pen {}.person(), -60)
  draw_figure(tab, Pen {}.person(), 60)
  draw_strokes(tab, Pen {}.umbrella().reversed(), 0)
  drawn = [2, 3].map(id => lines_of(tab, id))
  expect drawn.map(lines => Int(lines.size)) == [9, 11] and tab.count(css(".figure")) == 2

  choose(tab, "Move")
  expect tab.is_disabled("Make one figure")
  right: List<(Int, Int)> = [(260, 480), (260, 310), (15, 310), (15, 95)]
  drag(
    tab,
    right[..1].map(((x, y)) => (-x, y)) + right + right[1..].reversed().map(((x, y)) => (-x, y)),
  )
  expect hint(tab) == "Drag these lines, copy them, or make them one figure."
  choose(tab, "Make one figure")
  expect glowing(tab) == 2 and tab.is_disabled("Make one figure")
  tab.reload()
  expect [1, 2, 3].map(id => lines_of(tab, id))
    == [drawn[0], drawn[1][..9].list(), drawn[1][9..].list()]
}

test "one Undo takes back Make one figure, with the pulls that it changed" {
  set_time_limit(120s)
  var scene = Scene()
  for x in [-400, -150, 150, 400] { scene.add(moved(Pen {}.person(), x, 0)) }
  for (first, second, pull) in [(1, 2, 600), (3, 4, 300)] {
    scene.link(first, second)
    scene.set_pull(first, pull)
  }

  tab = open_scene(scene)
  choose(tab, "Move")
  drag(tab, [(-280, 300), (280, 300), (280, -40), (-280, -40)])
  for button in ["Make one figure", "Pull"] { choose(tab, button) }
  expect figures_and_links(tab) == (3, 2) and pull_of(tab, css(".knob")) == 600
  choose(tab, "Undo")
  expect figures_and_links(tab) == (4, 2) and tab.is_disabled("Undo")
  expect [2, 4].map(n => pull_of(tab, "Pull figure {n} and its friends")) == [600, 300]
}
