// Picking and dragging with the Move tool.
import test_tabs { BrowserTab, css, open_tab, wait }
import ./helpers {
  as_written, bounds_of, cat, choose, drag, giraffe, glowing, hint, line_of, lines_of, open_scene,
  point_at, pull_of, read_points, shifted, start_drag,
}
import ./rules/drawings { Pen, both_legs, moved }
import ./rules/geometry { Point }
import ./rules/scene { Scene }

with test_tabs

fn open_pulled_shirt() -> BrowserTab {
  var scene = Scene()
  scene.set_pull(scene.add(Pen {}.striped_person()), 600)
  open_scene(scene)
}

fn feet(tab: BrowserTab) -> Int { bounds_of(tab, 1, both_legs[0]).bottom }

test "one press picks and drags a figure, which stops at the ground, and each drag is one step" {
  set_time_limit(120s)
  tab = open_pulled_shirt()
  pulled = lines_of(tab, 1)
  choose(tab, "Move")
  drawn = lines_of(tab, 1)
  expect pulled.size == 20 and drawn == as_written(Pen {}.striped_person())
  drag(tab, [(0, 240), (100, 400), (250, 280)])
  expect lines_of(tab, 1) == shifted(drawn, 250, 40)
  choose(tab, "Pull")
  expect lines_of(tab, 1) == shifted(pulled, 250, 40)

  choose(tab, "Move")
  drag(tab, [(250, 280), (250, 210)])
  expect lines_of(tab, 1) == shifted(drawn, 250, 0)
  choose(tab, "Undo")
  expect feet(tab) == 40
  for button in ["Undo", "Pull"] { choose(tab, button) }
  expect lines_of(tab, 1) == pulled and tab.is_disabled("Undo")
  choose(tab, "Redo")
  tab.reload()
  expect lines_of(tab, 1) == shifted(pulled, 250, 40) and pull_of(tab, "Pull figure 1") == 600
}

test "a loop shows as it's drawn, and only what it picks glows and moves" {
  set_time_limit(120s)
  tab = open_pulled_shirt()
  tab.press("v")
  wait(1s)
  drawn = lines_of(tab, 1)
  expect hint(tab) == "Drag a figure to move it, or draw a loop round some lines."
  start_drag(tab, [(-120, 145), (70, 145), (70, 115), (-120, 115)])
  expect read_points(tab.attribute(css("#loop"), "points") else "").size > 20
  tab.pointer_up()
  expect tab.attribute(css("#loop"), "points") == "" and glowing(tab) == 1
  drag(tab, [(0, 130), (200, 130)])
  expect lines_of(tab, 1) == drawn[..8] + shifted(drawn[8..9], 200, 0) + drawn[9..]
  expect read_points(tab.attribute(css(".glow > *"), "points") else "") == line_of(tab, 1, 8)
}

test "picking is no step, and nor is a trembling tap or a drag that comes back" {
  set_time_limit(120s)
  tab = open_tab("/")
  choose(tab, "Move")
  drag(tab, [(290, 550), (294, 553)])
  expect glowing(tab) == lines_of(tab, giraffe).size
  drag(tab, [(760, 440), (600, 600), (760, 440)])
  expect glowing(tab) == lines_of(tab, cat).size
  drag(tab, [(500, 600), (600, 600), (600, 700), (500, 700)])
  expect glowing(tab) == 0 and tab.is_disabled("Undo")
}

test "a drag or a loop that's called off changes nothing" {
  set_time_limit(120s)
  tab = open_tab("/")
  choose(tab, "Move")
  drawn = lines_of(tab, cat)
  start_drag(tab, [(760, 440), (600, 600)])
  expect lines_of(tab, cat) != drawn
  tab.press("escape")
  point_at(tab, 500, 600)
  tab.pointer_up()
  for (x, y) in [(760.0, -440.0), (500.0, -700.0)] {
    tab.finger_down(css("#stage"), x, y)
    tab.finger_move(css("#stage"), 600.0, -600.0)
    tab.cancel_touch()
  }

  expect lines_of(tab, cat) == drawn and glowing(tab) == drawn.size and tab.is_disabled("Undo")
}

test "bare paper, another tool, Undo, Redo and another tab clear the pick, and X-ray doesn't" {
  set_time_limit(120s)
  (tab, other) = (open_tab("/"), open_tab("/"))
  tab.press_in("Pull figure 5", "up")
  for way in 0..6 {
    choose(tab, "Move")
    drag(tab, [(760, 440)])
    for button in ["X-ray", "Move"] { tab.click(button) }
    expect glowing(tab) > 0
    match way {
      0 => drag(tab, [(500, 700)])
      1 => tab.click("Red crayon")
      2 => tab.click("Undo")
      3 => tab.click("Redo")
      4 => other.press_in("Pull figure 5", "up")
      else => tab.click("Example")
    }

    tab.press("v")
    expect glowing(tab) == 0
  }
}

test "another tab's change calls off a drag" {
  set_time_limit(120s)
  (tab, other) = (open_tab("/"), open_tab("/"))
  choose(tab, "Move")
  drawn = lines_of(tab, cat)
  start_drag(tab, [(760, 440), (600, 600)])
  other.press_in("Pull figure 5", "up")
  point_at(tab, 500, 600)
  tab.pointer_up()
  expect lines_of(tab, cat) == drawn and lines_of(other, cat) == drawn
}

test "a ribbon stays on both figures' ink during a drag" {
  set_time_limit(120s)
  var scene = Scene()
  scene.link(scene.add(Pen {}.person()), scene.add(moved(Pen {}.person(), 300, 0)))
  tab = open_scene(scene)
  choose(tab, "Move")
  start_drag(tab, [(0, 240), (600, 240)])
  [from, .., to] = read_points(
    tab.attribute(css(".ribbon > polyline:first-of-type"), "points") else ""
  ) else panic("there's no ribbon")
  expect (from, to) == (Point(540, 120), Point(360, 120))
}

test "a press while everyone is stepping down picks what's under it, and moves nothing" {
  set_time_limit(120s)
  tab = open_pulled_shirt()
  tab.press("v")
  tab.hover(css("[data-tints='1'] > :first-child"))
  tab.pointer_down()
  wait(200ms)
  tab.pointer_up()
  expect glowing(tab) == 10 and feet(tab) == 0 and tab.is_disabled("Undo")
}

test "the example is put away once it's been moved, and its picture has no glow" {
  set_time_limit(120s)
  tab = open_tab("/")
  choose(tab, "Move")
  drawn = lines_of(tab, giraffe)
  drag(tab, [(290, 550), (190, 650)])
  tab.click("Save picture")
  for button in ["Blank page", "Last drawing"] { choose(tab, button) }
  expect lines_of(tab, giraffe) == shifted(drawn, -100, 100)
  tab.click("Save picture")
  expect tab.downloads()[0].text() == tab.downloads()[1].text()
}

test "a keyboard alone picks a figure, moves it by 10 cm a key, copies it and removes it" {
  tab = open_pulled_shirt()
  drawn = as_written(Pen {}.striped_person())
  tab.focus("Blank page")
  for key in ["v", "right", "c", "delete", "tab", each("enter", "space")] { tab.press(key) }
  wait(1s)
  expect tab.attribute("Pick figure 1", "aria-pressed") == "true" and tab.is_disabled("Undo")
  for key in ["right", "right", "up", "down", "down"] { tab.press(key) }
  expect lines_of(tab, 1) == shifted(drawn, 60, 0)

  for key in ["c", "left"] { tab.press(key) }
  expect lines_of(tab, 2) == shifted(drawn, 160, 0) and lines_of(tab, 1) == shifted(drawn, 60, 0)
  for key in ["enter", each("delete", "backspace")] { tab.press(key) }
  expect lines_of(tab, 1).is_empty() and tab.count(css(".figure")) == 1

  // The second Down moved nothing, so it was no step.
  for _ in 0..4 { tab.press("ctrl+z") }
  expect lines_of(tab, 1) == shifted(drawn, 60, 30)
}

test "the arrow keys go on moving a figure after it passes another" {
  var scene = Scene()
  for x in [0, 70] { scene.add(moved(Pen {}.person(), x, 0)) }
  tab = open_scene(scene)
  tab.press("v")
  tab.press_in("Pick figure 1", "enter")
  for _ in 0..5 { tab.press("right") }
  expect lines_of(tab, 1) == as_written(moved(Pen {}.person(), 150, 0))
  expect tab.is_focused("Pick figure 2")
}
