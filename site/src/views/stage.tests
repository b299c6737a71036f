// The proofs end at the poses and the ribbons, so these follow them into the SVG.
import test_tabs { BrowserTab, css, open_tab }
import ../helpers { cat, choose, drag, draw_robot, lines_of, open_scene, read_points, robot }
import ../rules/drawings { balloons }
import ../rules/example { example_scene }
import ../rules/geometry { Point }
import ../rules/ribbons { ribbon }
import ../rules/stroke { Stroke }

with test_tabs

// The points and the color of each `tag` in a group.
fn shapes(tab: BrowserTab, group: Str, tag: Str, paint: Str) -> List<(List<Point>, Text)> {
  List.filled_by(tab.count(css("{group} > {tag}")), i => {
    shape = css("{group} > {tag}:nth-of-type({i + 1})")
    (read_points(tab.attribute(shape, "points") else ""), tab.attribute(shape, paint) else "")
  })
}

fn expect_to_show(tab: BrowserTab, group: Str, strokes: [Stroke]) {
  expect shapes(tab, group, "polyline", "stroke")
    == strokes.map(it => (it.points, "{it.ink.color}"))
  expect shapes(tab, group, "polygon", "fill")
    == strokes.filter(it => it.is_filled).map(it => (it.points, "{it.ink.tint}"))
}

test "the stage shows each pose and ribbon point for point, and in its colors" {
  set_time_limit(120s)
  tab = open_tab("/")
  tab.press_in("Pull figure 6", "pageup")
  var scene = example_scene()
  scene.set_pull(cat, 300)
  for id, _ in scene.figures {
    expect_to_show(
      tab,
      ":is([data-figure='{id}'], [data-tints='{id}'])",
      scene.pose(id).all_strokes(),
    )
  }

  for i, link in scene.links {
    expect_to_show(tab, ":nth-child({i + 1} of .ribbon)", ribbon(scene, link))
  }
}

test "a figure comes back as drawn after it's linked, pulled, drawn on, erased and reloaded" {
  set_time_limit(120s)
  tab = open_tab("/")
  choose(tab, "Blank page")
  draw_robot(tab, 0)
  lines = lines_of(tab, robot)
  tints = shapes(tab, "[data-tints='{robot}']", "polygon", "fill")
  expect lines.size == 5 and tints.size == 1

  drag(tab, [(300, 0), (300, 160), (160, 160)])
  choose(tab, "Link")
  for knob in ["Link figure 1", "Link figure 2"] { tab.click(knob) }
  choose(tab, "Pull")
  tab.press_in("Pull figure 1 and its friends", "pageup")
  choose(tab, "Draw")
  drag(tab, [(-60, 280), (-200, 280)])
  expect lines_of(tab, robot).size == 6
  choose(tab, "Erase")
  drag(tab, [(-180, 280)])

  // A reload numbers the figures afresh.
  tab.reload()
  expect tab.count(css(".ribbon")) == 1 and lines_of(tab, 1).size > 5
  tab.press_in("Pull figure 1 and its friends", "home")
  expect lines_of(tab, 1) == lines
  expect shapes(tab, "[data-tints='1']", "polygon", "fill") == tints
}

// How many of the figures' tints are painted after a line, and so over it. A ribbon's bow may be.
fn tints_over_lines(tab: BrowserTab) -> Int {
  tab.count(css("#stage > :has(> polyline) ~ :not(.ribbon) > polygon, #stage polyline ~ polygon"))
}

test "a house that's drawn round a robot doesn't hide it" {
  set_time_limit(120s)
  tab = open_tab("/")
  choose(tab, "Blank page")
  draw_robot(tab, 0)
  tab.click("New figure")
  drag(tab, [(-200, 0), (-200, 480), (0, 640), (200, 480), (200, 0), (-200, 0)])
  expect tab.count(css(".figure")) == 2 and tab.count(css("#stage polygon")) == 2
  expect tints_over_lines(tab) == 0
}

test "no figure's tint is painted over a line" {
  set_time_limit(120s)
  scene = balloons(each(0..3))
  tab = open_scene(scene)
  expect tab.count(css("#stage polygon")) == scene.figures.size and tints_over_lines(tab) == 0
}
