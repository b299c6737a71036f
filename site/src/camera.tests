// How the camera frames a crowd.
import test_tabs { BrowserTab, css, wait }
import ./helpers {
  as_written, bounds_of, choose, drag, lines_of, open_scene, pull_up, pulls, start_drag,
}
import ./rules/drawings { Pen, moved, scene_of }

with test_tabs

// People who stand as their copies would, with the first at x.
fn open_row(count: Int, x: Int) -> BrowserTab {
  open_scene(scene_of(List.filled_by(count, i => moved(Pen {}.person(), x + i * 150, 0))))
}

fn view_box(tab: BrowserTab) -> Text? { tab.attribute(css("#stage"), "viewBox") }

// The pixels to the left and the right of the figures, in a window that's 1280 wide.
fn margins(tab: BrowserTab) -> (F64, F64) {
  boxes = tab.bounding_boxes(css(".figure"))
  [first, .., last] = boxes else panic("there's no row")
  (first.x, 1280.0 - last.x - last.width)
}

fn is_centered(tab: BrowserTab) -> Bool {
  (left, right) = margins(tab)
  left >= 0.0 and (left - right).abs() < 2.0
}

fn fills_the_window(tab: BrowserTab) -> Bool {
  is_centered(tab) and margins(tab).0 * 2.0 <= 1280.0 * 0.15
}

test "a row of 30 copies fills the window, goes up in one step, and can be drawn on" {
  set_time_limit(10m)
  tab = open_row(1, 0)
  tab.resize(1280, 800)
  tab.set_frame_rate(4)
  choose(tab, "Move")
  drag(tab, [(0, 240)])
  for _ in 0..29 { tab.press("c") }
  wait(2s)
  expect bounds_of(tab, 30, 8).right == 4410 and fills_the_window(tab)

  choose(tab, "Pull")
  pull_up(tab, "Pull figure 1", 600)
  choose(tab, "Same height")
  expect pulls(tab) == List.filled(30, 600) and fills_the_window(tab)
  choose(tab, "Undo")
  expect pulls(tab) == [600] + List.filled(29, 0)
  choose(tab, "Redo")
  tab.reload()
  expect pulls(tab) == List.filled(30, 600) and fills_the_window(tab)
  tab.press_in("Pull figure 30", "home")
  expect lines_of(tab, 30) == as_written(moved(Pen {}.person(), 4350, 0))

  // The pointer goes by the window's pixels here, and not by the stage's view box.
  choose(tab, "Draw")
  body = tab.bounding_box(css("[data-figure='30'] > polyline:nth-of-type(5)"))
  (x, y) = (body.x + body.width / 2.0, body.y + body.height / 2.0)
  tab.point_at(css(".app"), x - 10.0, y)
  tab.pointer_down()
  tab.point_at(css(".app"), x + 10.0, y)
  tab.pointer_up()
  expect tab.count(css(".figure")) == 30 and lines_of(tab, 30).size == 10
  line = tab.bounding_box(css("[data-figure='30'] > polyline:last-of-type"))
  expect (line.x + line.width / 2.0 - x).hypot(line.y + line.height / 2.0 - y) < 2.0
}

test "a row that's far from the middle of the paper is centered, and Blank page goes back" {
  set_time_limit(120s)
  tab = open_row(20, each(-19_000, 3000))
  tab.resize(1280, 800)
  expect fills_the_window(tab)
  choose(tab, "Blank page")
  blank = view_box(tab)
  choose(tab, "Undo")
  expect fills_the_window(tab)
  choose(tab, "Redo")
  tab.reload()
  expect view_box(tab) == blank
}

test "the camera holds still for drawing, erasing and dragging at the end of a long row" {
  set_time_limit(120s)
  tab = open_row(20, 0)
  tab.set_frame_rate(4)
  choose(tab, each("Draw", "Erase", "Move"))
  (before, drawn) = (view_box(tab), lines_of(tab, 20))
  start_drag(tab, [(2850, 250), (2900, 300), (2940, 400)])
  wait(1s)
  expect view_box(tab) == before
  tab.pointer_up()
  expect lines_of(tab, 20) != drawn
  wait(1s)

  // Only a drop is followed by a fresh look at the row.
  expect (view_box(tab) == before) == not tab.is_visible("Copy")
}

test "while there's room, the paper stays put between changes, until Pull is chosen" {
  set_time_limit(120s)
  tab = open_row(8, 0)
  tab.resize(1280, 800)
  before = view_box(tab)
  choose(tab, "Draw")
  drag(tab, [(1400, 0), (1400, 200)])
  for button in ["Erase", "Undo", "Redo", "Move"] {
    choose(tab, button)
    expect view_box(tab) == before
  }

  drag(tab, [(1400, 100), (1600, 100)])
  tab.press("right")
  wait(1s)
  expect view_box(tab) == before and not is_centered(tab)
  choose(tab, "Pull")
  expect is_centered(tab)
}

test "a row is centered as it's copied, before it needs any more room" {
  set_time_limit(120s)
  tab = open_row(5, 0)
  tab.resize(1280, 800)
  choose(tab, "Move")
  drag(tab, [(600, 240)])
  expect not is_centered(tab)
  choose(tab, "Copy")
  expect is_centered(tab)
}
